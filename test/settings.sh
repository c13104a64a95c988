#!/bin/sh
# Whatever the user's Go settings, a preview changes no file and downloads nothing.
set -eu

mkdir module
echo 'module airline.example' > module/go.mod
printf 'package ops\n\nimport _ "errors"\n' > module/ops.go
cp -r module original

for flags in '' -mod=mod --mod=mod '-tags=a -mod=mod' "'-mod=mod'" -mod=readonly; do
  GOFLAGS=$flags "$PROGRAM" module > /dev/null
  echo "GOFLAGS=$flags" > saved_settings
  GOFLAGS='' GOENV=$PWD/saved_settings "$PROGRAM" module > /dev/null
  diff -r original module
done

# Go would get this module with git, so a stand-in for git notes any attempt.
crew=127.0.0.1/crew.git
sum=h1:AAAAAAAAAAAAAAAAAAAAAAAAAAAAAAAAAAAAAAAAAAA=
printf 'module airline.example\n\ngo 1.21\n\nrequire %s v1.0.0\n' $crew > module/go.mod
printf '%s\n' "$crew v1.0.0 $sum" "$crew v1.0.0/go.mod $sum" > module/go.sum
printf 'package ops\n\nimport _ "%s"\n' $crew > module/ops.go
mkdir stand_ins
printf '#!/bin/sh\necho "git $*" >> "%s/attempts"\nexit 1\n' "$PWD" > stand_ins/git
chmod +x stand_ins/git
: > attempts

for setting in GOPROXY=direct GOPRIVATE=127.0.0.1 GONOPROXY=127.0.0.1; do
  if env "$setting" PATH="$PWD/stand_ins:$PATH" GOMODCACHE="$PWD/cache" "$PROGRAM" module 2> error; then exit 1; fi
  diff /dev/null attempts
  grep -qF 'GOPROXY=off' error
done

# A vendored copy is still used.
mkdir -p module/vendor/$crew
echo 'package crew' > module/vendor/$crew/crew.go
printf '%s\n' "# $crew v1.0.0" '## explicit; go 1.21' $crew > module/vendor/modules.txt
"$PROGRAM" module > /dev/null
