package refactor

import (
	"cmp"
	"go/ast"
	"go/format"
	"go/token"
	"slices"
	"strings"
)

// We edit the source as text and not as a tree, so that comments stay with their code.
type edit struct {
	start, end token.Pos
	text       string
}

func (s *source) offset(pos token.Pos) int { return int(pos - s.syntax.FileStart) }

// text returns a stretch of the file with edits made. They mustn't overlap.
func (s *source) text(start, end token.Pos, edits ...edit) string {
	slices.SortStableFunc(edits, func(a, b edit) int {
		return cmp.Or(cmp.Compare(a.start, b.start), cmp.Compare(a.end, b.end))
	})
	var out strings.Builder
	for _, e := range edits {
		out.WriteString(s.Source[s.offset(start):s.offset(e.start)])
		out.WriteString(e.text)
		start = e.end
	}
	out.WriteString(s.Source[s.offset(start):s.offset(end)])
	return out.String()
}

func (s *source) isOneLine(start, end token.Pos) bool {
	return !strings.Contains(s.text(start, end), "\n")
}

func (s *source) beginsLine(pos token.Pos) bool {
	before := strings.TrimRight(s.Source[:s.offset(pos)], " \t")
	return strings.TrimPrefix(before, "\ufeff") == "" || strings.HasSuffix(before, "\n")
}

// A span is a stretch of a file that needn't be one node.
type span struct{ start, end token.Pos }

func (s span) Pos() token.Pos { return s.start }
func (s span) End() token.Pos { return s.end }

// An editor collects the changes to one file.
type editor struct {
	*compilation
	file     *source
	edits    []edit
	imported []*imported
	removed  map[ast.Node]bool // the parts of switches that have left the file
}

func (e *editor) insert(pos token.Pos, text string) { e.edits = append(e.edits, edit{pos, pos, text}) }

func (e *editor) finish() (File, error) {
	syntax := e.file.syntax
	formatted, err := format.Source([]byte(e.file.text(syntax.FileStart, syntax.FileEnd, e.edits...)))
	if err == nil {
		formatted, err = e.mendImports(formatted)
	}
	return File{Name: e.file.Name, Source: string(formatted)}, err
}

// lines joins the pieces that aren't empty.
func lines(pieces ...string) string {
	return strings.Join(slices.DeleteFunc(pieces, func(piece string) bool { return piece == "" }), "\n")
}

func block(pieces ...string) string {
	if inside := lines(pieces...); inside != "" {
		return "{\n" + inside + "\n}"
	}
	return "{}"
}
