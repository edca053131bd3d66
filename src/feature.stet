// The device features that an app has to declare.
pub type Feature = camera | contacts | location
