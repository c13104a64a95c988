// What we ask of Go's own parser, type checker and formatter. golang.go answers the port, with the
// help of the Go package in refactor/. It runs in a sandbox, and sees only the text that it's
// given.

pub data File { name: Text, source: Text }

// Says why some Go code was refused, in the parser's or the type checker's words.
pub data Invalid { message: Text }

// A package that has been parsed and has passed type checking, along with its own tests.
pub foreign type Package

pub port Go {
  Package.load(files: [File]) readonly -> Package fails Invalid
  Package.name(self) readonly -> Text
}
