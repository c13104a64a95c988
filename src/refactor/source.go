package refactor

import (
	"go/ast"
	"go/build"
	"go/build/constraint"
	"go/scanner"
	"go/token"
	"io"
	"path"
	"slices"
	"strconv"
	"strings"
)

// A source is a file that has been parsed, as far as it could be.
type source struct {
	File
	syntax *ast.File
}

func (s *source) isTest() bool { return strings.HasSuffix(s.Name, "_test.go") }

func importPath(spec *ast.ImportSpec) string {
	path, _ := strconv.Unquote(spec.Path.Value) // The parser has checked that it's a string.
	return path
}

func (s *source) imports(path string) bool {
	return slices.ContainsFunc(s.syntax.Imports, func(spec *ast.ImportSpec) bool { return importPath(spec) == path })
}

// isFixed reports whether code that every build needs can't be moved into or out of this file.
func (s *source) isFixed() bool { return ast.IsGenerated(s.syntax) || s.isConstrained() }

func (s *source) isConstrained() bool {
	isBuiltAnywhere, _ := builds(build.Context{GOOS: "none", GOARCH: "none"}, s.File)
	return !isBuiltAnywhere || len(s.constraints()) > 0
}

func (s *source) constraints() []string {
	var found []string
	for _, comment := range s.commentsBetween(s.syntax.FileStart, s.syntax.Package) {
		if constraint.IsGoBuild(comment.Text) || constraint.IsPlusBuild(comment.Text) {
			found = append(found, comment.Text)
		}
	}
	return found
}

// isIgnored reports whether the file is marked as one that's only built when it's named to `go run`.
func (s *source) isIgnored() bool {
	return slices.ContainsFunc(s.constraints(), func(line string) bool { return slices.Contains(strings.Fields(line), "ignore") })
}

// builds reports whether the file's name and constraints let it be built for a platform.
func builds(platform build.Context, file File) (bool, error) {
	platform.OpenFile = func(string) (io.ReadCloser, error) {
		return io.NopCloser(strings.NewReader(file.Source)), nil
	}
	return platform.MatchFile(".", path.Base(file.Name))
}

func identifiersIn(source string) []string {
	var names []string
	var s scanner.Scanner
	s.Init(token.NewFileSet().AddFile("", -1, len(source)), []byte(source), nil, 0)
	for _, kind, text := s.Scan(); kind != token.EOF; _, kind, text = s.Scan() {
		if kind == token.IDENT {
			names = append(names, text)
		}
	}
	return distinct(names)
}

// distinct sorts the names in place, and drops the repeats.
func distinct(names []string) []string {
	slices.Sort(names)
	return slices.Compact(names)
}
