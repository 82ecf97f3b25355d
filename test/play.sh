#!/bin/sh
# Starts the built server, opens its first screen in Chromium, and saves a picture in tmp/frames.png.
# It fails on a 500, or if the page is blank, or logs or throws an error.
# It's skipped if Chromium doesn't start. To have it fail instead, as in CI, remove --skip-without-chromium.
cd "$(dirname "$0")/.." || exit

# At the end, Chromium is killed and its profile is removed at once. Its network process lives a
# moment longer and saves files there, so the removal can fail with ENOTEMPTY. So give it another
# profile, in the TMPDIR that stet removes later.
if REAL_CHROME=$(command -v "${CHROME:-chromium}"); then
  CHROME=$(mktemp) || exit
  export CHROME REAL_CHROME
  cat > "$CHROME" <<'END'
#!/bin/sh
for arg; do
  shift
  case $arg in --user-data-dir=*) arg=$arg-kept ;; esac
  set -- "$@" "$arg"
done
exec "$REAL_CHROME" "$@"
END
  chmod +x "$CHROME"
fi

exec node "$STET_ROOT/web/browser/screenshots.mjs" --skip-without-chromium "$PROGRAM" tmp/frames.png
