#!/bin/sh
# Starts the built server, opens its first screen in Chromium, and saves a picture in tmp/frames.png.
# It fails on a 500, or if the page is blank, or logs or throws an error.
# It's skipped if Chromium doesn't start. To have it fail instead, as in CI, remove --skip-without-chromium.

# Chromium's helpers go on writing to its profile for a moment after it ends. screenshots.mjs removes
# that folder at once, and then often fails with ENOTEMPTY. So the profile goes in another.
if REAL_CHROMIUM=$(command -v "${CHROME:-chromium}"); then
  folder=$(mktemp -d) || exit
  cat > "$folder/chromium" <<END
#!/bin/sh
for flag; do
  shift
  case \$flag in --user-data-dir=*) flag="--user-data-dir=$folder/profile" ;; esac
  set -- "\$@" "\$flag"
done
exec "$REAL_CHROMIUM" "\$@"
END
  chmod +x "$folder/chromium"
  export CHROME="$folder/chromium"
fi

cd "$(dirname "$0")/.." || exit
exec node "$STET_ROOT/web/browser/screenshots.mjs" --skip-without-chromium "$PROGRAM" tmp/frames.png
