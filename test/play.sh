#!/bin/sh
# Starts the built server, opens its first screen in Chromium, and saves a picture in tmp/frames.png.
# It fails on a 500, or if the page is blank, or logs or throws an error.
# It's skipped if Chromium doesn't start. To have it fail instead, as in CI, remove --skip-without-chromium.
cd "$(dirname "$0")/.." || exit

# On a busy machine Chromium is still writing to its profile when screenshots.mjs deletes that, which
# fails a run that had passed. So it's started with another profile, which is deleted here.
own=$(mktemp -d) || exit
trap 'rm -rf "$own" 2>/dev/null || { sleep 2; rm -rf "$own"; }' EXIT
if browser=$(command -v "${CHROME:-chromium}"); then
  export CHROME="$own/chromium"
  cat > "$CHROME" <<END
#!/bin/sh
for flag; do
  shift
  case \$flag in --user-data-dir=*) flag="--user-data-dir=$own/profile" ;; esac
  set -- "\$@" "\$flag"
done
exec "$browser" "\$@"
END
  chmod +x "$CHROME"
fi

node "$STET_ROOT/web/browser/screenshots.mjs" --skip-without-chromium "$PROGRAM" tmp/frames.png
