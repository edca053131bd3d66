# Checks of the verdict on the app in the file `app`, for other scripts to include. Each check is
# given the app's description, and allows the run $seconds.

expect_match() {
  timeout "$seconds" "$PROGRAM" app > out || { echo "$1: got exit code $?"; exit 1; }
}

# Expects the app to use the camera without declaring it, and the report to have this many lines.
# Three of those are the heading, the use and the verdict, and the rest is the path.
expect_camera() {
  code=0
  timeout "$seconds" "$PROGRAM" app > out || code=$?
  lines=$(wc -l < out)
  if [ "$code" != 1 ] || [ "$(head -n 1 out)" != 'undeclared: camera' ] || [ "$lines" -ne "$2" ]; then
    echo "$1: got exit code $code and $lines lines, starting with: $(head -n 5 out)"
    exit 1
  fi
}
