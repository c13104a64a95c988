// What we ask of Go's own parser, type checker and formatter. golang.go answers the port, with the
// help of the Go package in refactor/. It runs in a sandbox, and sees only the text that it's
// given.
import ./plan { Move }
import ./survey { Survey }

pub data File { name: Text, source: Text }

// What Go's compiler wrote about the package that is imported by `path`.
pub data Export { path: Text, archive: List<u8> }

// The paths that a folder's files import, in any build.
pub data Dependencies {
  passed_on: List<Text>,  // what a package that imports this one gets with it
  private: List<Text>,    // what its tests and programs import
}

// Another package of the module, whose files are named by their paths from FOLDER. One that isn't
// an importer depends on one. It's only here because that importer's tests may need it.
pub data Neighbor { path: Text, files: List<File>, is_importer: Bool }

// `own_path` is what FOLDER's package is imported by.
pub data Module { go_mod: Text, own_path: Text, neighbors: List<Neighbor> }

// What a package needs from outside its folder. The version is its go.mod's, such as "1.22".
// It only has a module if the importers are to be checked.
pub data Surroundings {
  exports: List<Export> = [],
  go_version: Text? = none,
  module: Module? = none,
  mentions: List<File> = [],  // the imported files, however indirect, that mention a chosen name
}

// The imports whose exports are needed to check an importer.
pub data Needs { importer: Text, imports: List<Text> }

// Says why some Go code was refused, in the parser's or the type checker's words.
pub data Invalid { message: Text }

// A package that has been parsed and has passed type checking, along with its own tests.
pub foreign type Package

pub port Go {
  dependencies(files: [File]) readonly -> Dependencies
  is_method_name(name: Str) readonly -> Bool
  imports(files: [File]) readonly -> List<Text> fails Invalid
  importers_needs(files: [File], module: Module) readonly -> List<Needs> fails Invalid
  Package.load(files: [File], surroundings: Surroundings) readonly -> Package fails Invalid
  Package.survey(self) readonly -> Survey

  // Returns all of the folder's files after the moves. Those that changed are formatted, but not
  // checked.
  Package.rewrite(self, moves: [Move]) readonly -> List<File> fails Invalid

  // Fails unless this new version of the package passes type checking and initializes its
  // variables in the same order, in each of its builds, and any importers pass against it.
  // It also fails if the compiler would refuse a new method, if formatting has changed what a
  // directive does, or if a new method's name could change what the program does.
  Package.check(self, files: [File]) readonly fails Invalid
}
