package refactor

import (
	"go/parser"
	"go/token"
)

// Dependencies mirrors the type in golang.stet.
type Dependencies struct {
	PassedOn []string
	Private  []string
}

// FindDependencies lists what a folder's files import in any build, as far as they can be parsed.
func FindDependencies(files []File) Dependencies {
	var passedOn, private []string
	for _, file := range files {
		syntax, _ := parser.ParseFile(token.NewFileSet(), file.Name, file.Source, parser.ImportsOnly|parser.AllErrors)
		parsed := &source{file, syntax}
		for _, spec := range syntax.Imports {
			if parsed.isTest() || syntax.Name.Name == "main" {
				private = append(private, importPath(spec))
			} else {
				passedOn = append(passedOn, importPath(spec))
			}
		}
	}
	return Dependencies{distinct(passedOn), distinct(private)}
}
