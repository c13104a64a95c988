// Package refactor finds the facts about a Go package's type switches, and carries out the moves
// that it's told to make. The decisions are made in Stet.
package refactor

import (
	"bytes"
	"errors"
	"fmt"
	"go/build"
	"go/importer"
	"go/parser"
	"go/token"
	"go/types"
	"io"
	"slices"
	"strings"
)

// A File is one of the .go files in the package's folder.
type File struct {
	Name   string
	Source string
}

// A Package has been surveyed, and can be rewritten. It's the last of four layers, each of which embeds
// the one before and is complete when it's made: a compilation, a version, an analysis and a Package.
type Package struct {
	*analysis
	folder          []File // all of its .go files, as they were given
	survey          Survey
	switches        []*Switch // its own, by their ids
	otherBuilds     []otherBuild
	importedDemands []outsideDemand
}

// A version is our package, before or after a rewrite. It has passed type checking, with its own tests
// and without. Its compilation is the one with them.
type version struct {
	*compilation
	contents contents
	config   types.Config
}

// contents are a folder's files, sorted by what builds them.
type contents struct {
	name             string    // of the folder's package
	files            []*source // what this platform builds of it, including its own tests
	externalTests    []*source // those that this platform builds
	unbuilt          []*source // all the rest: first the package's, and then other tests and generators
	hasExternalTests bool      // on any platform
}

func (c contents) isInPackage(file *source) bool { return file.syntax.Name.Name == c.name }

// ownUnbuilt returns the package's files for other platforms and tags.
func (c contents) ownUnbuilt() []*source {
	return slices.DeleteFunc(slices.Clone(c.unbuilt), func(file *source) bool { return !c.isInPackage(file) })
}

// released leaves out the tests.
func (c contents) released() []*source {
	return slices.DeleteFunc(slices.Clone(c.files), (*source).isTest)
}

// Every version of our package is checked under this path.
const ownPath = "command-line-arguments"

// Imports returns the paths whose export data Load will need.
func Imports(files []File) ([]string, error) {
	parsed, err := sortOut(token.NewFileSet(), files, false)
	if err != nil {
		return nil, err
	}
	return importsOf(parsed.files)
}

func importsOf(files []*source) ([]string, error) {
	var paths []string
	for _, file := range files {
		for _, spec := range file.syntax.Imports {
			switch path := importPath(spec); path {
			case "C":
				return nil, fmt.Errorf("%s uses cgo, which go/types can't check", file.Name)
			case "unsafe":
			default:
				paths = append(paths, path)
			}
		}
	}
	return distinct(paths), nil
}

// Load parses the files, and type-checks them with their tests and without. Given a module, it checks
// the importers too.
func Load(files []File, exports map[string][]byte, mentions []File, goVersion string, module *Module) (*Package, error) {
	open := func(path string) (io.ReadCloser, error) {
		archive, found := exports[path]
		if !found {
			return nil, errors.New("go list didn't find it")
		}
		return io.NopCloser(bytes.NewReader(archive)), nil
	}
	v, err := loadVersion(files, types.Config{
		GoVersion: goVersion,
		Importer:  importer.ForCompiler(token.NewFileSet(), "gc", open),
		Sizes:     types.SizesFor("gc", build.Default.GOARCH),
	})
	if err != nil {
		return nil, err
	}
	around, err := v.findScope(module)
	if err != nil {
		return nil, err
	}
	a, switches := analyze(v, around), v.findSwitches()
	survey, otherBuilds := a.takeSurvey(switches)
	return &Package{a, files, survey, switches, otherBuilds, findImportedDemands(mentions)}, nil
}

func loadVersion(files []File, config types.Config) (*version, error) {
	fset := token.NewFileSet()
	parsed, err := sortOut(fset, files, false)
	if err != nil {
		return nil, err
	}
	tested, err := compile(config, ownPath, fset, parsed.files, newInfo())
	if released := parsed.released(); err == nil && len(released) < len(parsed.files) {
		_, err = compile(config, ownPath, fset, released, &types.Info{})
	}
	if err != nil {
		return nil, err
	}
	return &version{tested, parsed, config}, nil
}

// sortOut parses a folder's files, and picks out those that belong to its package on this platform.
func sortOut(fset *token.FileSet, files []File, mayHaveNoCode bool) (c contents, err error) {
	var built, unbuilt []*source
	for _, file := range files {
		isBuilt, err := builds(build.Default, file)
		if err != nil {
			return c, err
		}
		// go/format drops carriage returns anyway, and the parser's positions don't all count them.
		file.Source = strings.ReplaceAll(file.Source, "\r\n", "\n")
		syntax, err := parser.ParseFile(fset, file.Name, file.Source, parser.ParseComments|parser.SkipObjectResolution)
		parsed := &source{File: file, syntax: syntax}
		if !isBuilt {
			unbuilt = append(unbuilt, parsed) // Its mistakes don't stop this build.
			continue
		}
		if err != nil {
			return c, err
		}
		built = append(built, parsed)
		if c.name == "" && !parsed.isTest() {
			c.name = syntax.Name.Name
		}
	}
	if c.name == "" && !mayHaveNoCode {
		return c, errors.New("there are no Go files to build")
	}
	if c.name == "" && len(built) > 0 {
		c.name = strings.TrimSuffix(built[0].syntax.Name.Name, "_test")
	}
	isExternalTest := func(file *source) bool { return file.syntax.Name.Name == c.name+"_test" && file.isTest() }
	for _, file := range built {
		switch {
		case c.isInPackage(file):
			c.files = append(c.files, file)
		case isExternalTest(file):
			c.externalTests = append(c.externalTests, file)
		default:
			return c, fmt.Errorf("%s is in package %s, not %s", file.Name, file.syntax.Name.Name, c.name)
		}
	}
	c.hasExternalTests = slices.ContainsFunc(slices.Concat(built, unbuilt), isExternalTest)

	// A verdict names the first file that's at fault, so this order shows.
	var others []*source
	for _, file := range unbuilt {
		if c.isInPackage(file) {
			c.unbuilt = append(c.unbuilt, file)
		} else {
			others = append(others, file)
		}
	}
	c.unbuilt = append(c.unbuilt, others...)
	return c, nil
}
