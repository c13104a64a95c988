// Package refactor finds the facts about a Go package's type switches, and carries out the moves
// that it's told to make. The decisions are made in Stet.
package refactor

import (
	"bytes"
	"errors"
	"fmt"
	"go/ast"
	"go/build"
	"go/importer"
	"go/parser"
	"go/token"
	"go/types"
	"io"
	"slices"
	"strconv"
	"strings"
)

// A File is one of the .go files in the package's folder.
type File struct {
	Name   string
	Source string
}

// A Package has passed type checking, along with its own tests.
type Package struct {
	fset  *token.FileSet
	files []*source // what this platform builds, including the tests inside the package
	types *types.Package
	info  *types.Info

	folder           []File // all of its .go files, as they were given
	config           types.Config
	unbuilt          []*source // the package's files for other platforms
	hasExternalTests bool

	// takeSurvey fills these in.
	survey      Survey
	switches    []*Switch
	traffic     *traffic
	embedded    []*types.Var
	exposed     []types.Type
	meanings    map[string][]types.Object
	otherBuilds []otherBuild
}

type source struct {
	File
	syntax *ast.File
}

func (s *source) isTest() bool { return strings.HasSuffix(s.Name, "_test.go") }

// Imports returns the paths whose export data Load will need.
func Imports(files []File) ([]string, error) {
	p, err := parse(files)
	if err != nil {
		return nil, err
	}
	var paths []string
	for _, file := range p.files {
		for _, spec := range file.syntax.Imports {
			switch path := importPath(spec); path {
			case "C":
				return nil, fmt.Errorf("%s uses cgo, which go/types can't check", file.Name)
			case "unsafe":
			default:
				paths = append(paths, path)
			}
		}
	}
	slices.Sort(paths)
	return slices.Compact(paths), nil
}

func importPath(spec *ast.ImportSpec) string {
	path, _ := strconv.Unquote(spec.Path.Value) // The parser has checked that it's a string.
	return path
}

// Load parses the files, and type-checks them with their tests and without.
func Load(files []File, exports map[string][]byte, goVersion string) (*Package, error) {
	open := func(path string) (io.ReadCloser, error) {
		archive, found := exports[path]
		if !found {
			return nil, errors.New("go list didn't find it")
		}
		return io.NopCloser(bytes.NewReader(archive)), nil
	}
	p, err := load(files, types.Config{
		GoVersion: goVersion,
		Importer:  importer.ForCompiler(token.NewFileSet(), "gc", open),
		Sizes:     types.SizesFor("gc", build.Default.GOARCH),
	})
	if err == nil {
		p.survey = p.takeSurvey()
	}
	return p, err
}

func load(files []File, config types.Config) (*Package, error) {
	p, err := parse(files)
	if err != nil {
		return nil, err
	}
	p.folder, p.config = files, config
	var all, withoutTests []*ast.File
	for _, file := range p.files {
		all = append(all, file.syntax)
		if !file.isTest() {
			withoutTests = append(withoutTests, file.syntax)
		}
	}
	p.info = &types.Info{
		Types:        map[ast.Expr]types.TypeAndValue{},
		Instances:    map[*ast.Ident]types.Instance{},
		Defs:         map[*ast.Ident]types.Object{},
		Uses:         map[*ast.Ident]types.Object{},
		Implicits:    map[ast.Node]types.Object{},
		Selections:   map[*ast.SelectorExpr]*types.Selection{},
		Scopes:       map[ast.Node]*types.Scope{},
		FileVersions: map[*ast.File]string{},
	}
	if p.types, err = p.check(all, p.info); err != nil {
		return nil, err
	}
	if len(withoutTests) < len(all) {
		if _, err = p.check(withoutTests, &types.Info{}); err != nil {
			return nil, err
		}
	}
	return p, nil
}

func (p *Package) check(files []*ast.File, info *types.Info) (*types.Package, error) {
	return p.config.Check("command-line-arguments", p.fset, files, info)
}

// parse picks out the files that belong to the package on this platform.
func parse(files []File) (*Package, error) {
	p := &Package{fset: token.NewFileSet()}
	var built []*source
	name := ""
	for _, file := range files {
		isBuilt, err := builds(build.Default, file)
		if err != nil {
			return nil, err
		}
		// go/format drops carriage returns anyway, and the parser's positions don't all count them.
		file.Source = strings.ReplaceAll(file.Source, "\r\n", "\n")
		syntax, err := parser.ParseFile(p.fset, file.Name, file.Source, parser.ParseComments|parser.SkipObjectResolution)
		parsed := &source{File: file, syntax: syntax}
		if !isBuilt {
			p.unbuilt = append(p.unbuilt, parsed) // Its mistakes don't stop this build.
			continue
		}
		if err != nil {
			return nil, err
		}
		built = append(built, parsed)
		if name == "" && !parsed.isTest() {
			name = syntax.Name.Name
		}
	}
	if name == "" {
		return nil, errors.New("there are no Go files to build")
	}
	isExternalTest := func(file *source) bool { return file.syntax.Name.Name == name+"_test" && file.isTest() }
	for _, file := range built {
		switch {
		case file.syntax.Name.Name == name:
			p.files = append(p.files, file)
		case !isExternalTest(file):
			return nil, fmt.Errorf("%s is in package %s, not %s", file.Name, file.syntax.Name.Name, name)
		}
	}
	p.hasExternalTests = slices.ContainsFunc(slices.Concat(built, p.unbuilt), isExternalTest)
	p.unbuilt = slices.DeleteFunc(p.unbuilt, func(file *source) bool { return file.syntax.Name.Name != name })
	return p, nil
}

// builds reports whether the file's name and constraints let it be built for a platform.
func builds(platform build.Context, file File) (bool, error) {
	platform.OpenFile = func(string) (io.ReadCloser, error) {
		return io.NopCloser(strings.NewReader(file.Source)), nil
	}
	return platform.MatchFile(".", file.Name)
}
