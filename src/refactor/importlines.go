package refactor

import (
	"cmp"
	"go/ast"
	"go/format"
	"go/parser"
	"go/token"
	"slices"
	"strings"
)

// mendImports removes the imports that are no longer used, and adds the new ones. It takes formatted
// source, in which each import has a line to itself.
func (e *editor) mendImports(formatted []byte) ([]byte, error) {
	syntax, err := parser.ParseFile(token.NewFileSet(), "", formatted, parser.ImportsOnly|parser.ParseComments)
	if err != nil {
		return nil, err
	}
	file := &source{File{Source: string(formatted)}, syntax}
	added := slices.DeleteFunc(slices.Clone(e.imported), func(known *imported) bool { return !known.isNew })
	removals, kept := file.removeImports(e.isUnused)
	edits := slices.Concat(removals, file.addImports(added, kept))
	return format.Source([]byte(file.text(syntax.FileStart, syntax.FileEnd, edits...)))
}

func (e *editor) isUnused(spec ast.Spec) bool {
	return slices.ContainsFunc(e.imported, func(known *imported) bool {
		return !known.isUsed && known.line == importLine(spec.(*ast.ImportSpec))
	})
}

// A keptImport stays in its file, and may have new ones written around it.
type keptImport struct {
	*ast.ImportSpec
	isAlone      bool // It isn't in parentheses.
	above, below string
}

// removeImports returns the edits that take out the unused imports, and the imports that are left.
func (s *source) removeImports(isUnused func(ast.Spec) bool) (edits []edit, kept []*keptImport) {
	for _, decl := range s.syntax.Decls {
		decl := decl.(*ast.GenDecl)
		if len(decl.Specs) > 0 && !slices.ContainsFunc(decl.Specs, func(spec ast.Spec) bool { return !isUnused(spec) }) {
			edits = append(edits, s.removeGroup(decl)...)
			continue
		}
		for _, spec := range decl.Specs {
			if isUnused(spec) {
				edits = append(edits, s.removal(spec))
			} else {
				kept = append(kept, &keptImport{ImportSpec: spec.(*ast.ImportSpec), isAlone: !decl.Lparen.IsValid()})
			}
		}
	}
	return edits, kept
}

// removeGroup takes out a declaration whose imports are all unused. But a //go:generate would begin
// to run without the group to indent it, so if there's one, the imports become blank ones instead.
func (s *source) removeGroup(decl *ast.GenDecl) []edit {
	if !strings.Contains(s.looseComments(decl.Pos(), decl.End()), "//go:generate") {
		return []edit{s.removal(decl)}
	}
	var edits []edit
	for _, spec := range decl.Specs {
		path := spec.(*ast.ImportSpec).Path
		edits = append(edits, edit{spec.Pos(), path.Pos(), lines(s.looseComments(spec.Pos(), path.Pos()), "_ ")})
	}
	return edits
}

// addImports writes the new imports around those that are kept, or else below the package clause.
func (s *source) addImports(added []*imported, kept []*keptImport) []edit {
	if len(kept) == 0 {
		return s.startImports(added)
	}
	for _, each := range added {
		placeAmong(kept, each)
	}
	var edits []edit
	for _, spec := range kept {
		start, end := startOf(spec, spec.Doc), s.lineEnd(spec.End())
		text := spec.above + s.text(start, end) + spec.below
		if spec.isAlone && spec.above+spec.below != "" {
			text = "(\n" + text + ")\n"
		}
		edits = append(edits, edit{start, end, text})
	}
	return edits
}

// placeAmong has a new import join one of its own kind if it can, and go/format sorts it into place.
// Otherwise it starts a group, with the standard library's first.
func placeAmong(kept []*keptImport, added *imported) {
	isAlike := func(spec *keptImport) bool { return hasDomain(importPath(spec.ImportSpec)) == hasDomain(added.path) }
	first, last := kept[0], kept[len(kept)-1]
	switch i := slices.IndexFunc(kept, isAlike); {
	case i >= 0:
		kept[i].above += added.line + "\n"
	case hasDomain(added.path):
		last.below = cmp.Or(last.below, "\n") + added.line + "\n"
	default:
		first.above = added.line + "\n" + cmp.Or(first.above, "\n")
	}
}

// startImports writes the imports of a file that has no others.
func (s *source) startImports(added []*imported) []edit {
	if len(added) == 0 {
		return nil
	}
	var written []string
	for _, each := range added {
		written = append(written, each.line)
	}
	text := lines(written...)
	if len(added) > 1 {
		text = "(\n" + text + "\n)"
	}
	top := s.lineEnd(s.syntax.Name.End())
	return []edit{{top, top, "\nimport " + text + "\n"}}
}

func hasDomain(path string) bool {
	first, _, _ := strings.Cut(path, "/")
	return strings.Contains(first, ".")
}
