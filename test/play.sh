#!/bin/sh
# Starts the built server, opens its first screen in Chromium, and saves a picture in tmp/frames.png.
# It fails on a 500, or if the page is blank, or logs or throws an error.
# It's skipped if Chromium doesn't start. To have it fail instead, as in CI, remove --skip-without-chromium.
cd "$(dirname "$0")/.." || exit

# screenshots.mjs kills Chromium and removes its profile at once, which fails with ENOTEMPTY if one of
# Chromium's helpers is still writing there. So these wrappers move the profile to a folder that Stet
# clears away later, with the rest of TMPDIR.
scratch=$(mktemp -d) || exit
for name in chromium chromium-browser google-chrome; do
  browser=$(command -v "$name") || continue
  cat >"$scratch/$name" <<END
#!/bin/sh
for argument; do
  shift
  case \$argument in --user-data-dir=*) argument="--user-data-dir=$scratch/profile.\$\$" ;; esac
  set -- "\$@" "\$argument"
done
exec "$browser" "\$@"
END
  chmod +x "$scratch/$name"
done
PATH=$scratch:$PATH

exec node "$STET_ROOT/web/browser/screenshots.mjs" --skip-without-chromium "$PROGRAM" tmp/frames.png
