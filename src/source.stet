// An app's files, positions in them, and the error for an app that can't be analyzed.

pub data File { name: Text, text: Text }

// `file` is an index into the app's files. Lines and columns count from 1.
pub data Position { file: Size, line: Int, column: Int }

Position is Ordered

pub data Mistake { at: Position, message: Text }

pub fn Position.describe(self, files: [File]) -> Text { "{files[@file].name}:{@line}:{@column}" }
