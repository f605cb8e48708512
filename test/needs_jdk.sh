# A script that sources this is skipped on a machine that has no JDK.
if ! javac --release 17 -version > /dev/null 2>&1; then
  echo "this needs a JDK of version 17 or later" > "$SKIP_FILE"
  exit 0
fi
