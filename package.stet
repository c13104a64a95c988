stet 55 sha384:26ddffcae810c9e652173bd82c143449b901fbec22662ef3d37be99e9c436ea6b13803723d2f2c6d0cbd96cded67af8a

// It reads Go's build cache and the nearest go.mod, which may be anywhere.
limits src/main.stet
  may read anything
  may edit $1
  may run go env GOFLAGS, go list -export *
  only src/toolchain may use programs, exec.any_argument, system.any_path
  only src/go_files, src/module may use system.Path.any_links

foreign src/golang sandboxed with GOOS, GOARCH, CGO_ENABLED
