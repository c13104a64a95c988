package refactor

import (
	"go/ast"
	"go/token"
	"slices"
	"strings"
)

// No comment may be lost, apart from those of a case that can never run. Code that moves takes its
// comments along as text. Where code is replaced or removed, looseComments rescues the rest.

func (s *source) commentsBetween(start, end token.Pos) []*ast.Comment {
	index := func(pos token.Pos) int {
		i, _ := slices.BinarySearchFunc(s.syntax.Comments, pos, func(group *ast.CommentGroup, pos token.Pos) int {
			return int(group.Pos() - pos)
		})
		return i
	}
	var comments []*ast.Comment
	for _, group := range s.syntax.Comments[index(start):index(end)] {
		comments = append(comments, group.List...)
	}
	return comments
}

// looseComments returns the comments in a stretch that's being replaced, apart from those inside the
// parts of it that are dealt with as a whole.
func (s *source) looseComments(start, end token.Pos, parts ...ast.Node) string {
	var found []string
	for _, comment := range s.commentsBetween(start, end) {
		if !slices.ContainsFunc(parts, func(part ast.Node) bool { return contains(part, comment.Pos()) }) {
			found = append(found, s.text(comment.Pos(), comment.End()))
		}
	}
	return lines(found...)
}

// pastTrailingComments returns the end of the comments that follow pos on its line, and begin before
// limit. If there are none, that's pos.
func (s *source) pastTrailingComments(pos, limit token.Pos) token.Pos {
	for _, comment := range s.commentsBetween(pos, limit) {
		if !s.isOneLine(pos, comment.Pos()) {
			break
		}
		pos = comment.End()
	}
	return pos
}

// lineEnd returns where the next line begins, after any comment that trails on from this one.
func (s *source) lineEnd(pos token.Pos) token.Pos {
	pos = s.pastTrailingComments(pos, s.syntax.FileEnd)
	return pos + token.Pos(strings.IndexByte(s.text(pos, s.syntax.FileEnd), '\n')+1)
}

// removal takes out a node and the rest of its line. Its comments stay, since one may be a directive.
func (s *source) removal(node ast.Node) edit {
	end := s.lineEnd(node.End())
	comments := s.looseComments(node.Pos(), end)
	if comments != "" || !s.beginsLine(node.Pos()) {
		comments += "\n"
	}
	return edit{node.Pos(), end, comments}
}

func startOf(node ast.Node, doc *ast.CommentGroup) token.Pos {
	if doc != nil {
		return doc.Pos()
	}
	return node.Pos()
}

// placedDirectives lists the directives that act by where they stand on their line, which go/format may
// change: a //go:generate only runs at the margin, and the compiler refuses any that doesn't
// begin its line.
func (s *source) placedDirectives() []string {
	var found []string
	for _, comment := range s.commentsBetween(s.syntax.FileStart, s.syntax.FileEnd) {
		at := s.offset(comment.Pos())
		runs := strings.HasPrefix(comment.Text, "//go:generate") && (at == 0 || s.Source[at-1] == '\n')
		if runs || strings.HasPrefix(comment.Text, "//go:") && !s.beginsLine(comment.Pos()) {
			found = append(found, strings.TrimSpace(comment.Text))
		}
	}
	return found
}

// clauseStart returns where a clause begins, with the comments that stand above it. That's also where
// the one before ends, so the index may be just past the last.
func (m *mover) clauseStart(index int) token.Pos {
	if index == len(m.bodies) {
		return m.stmt.Body.Rbrace
	}
	clause, after := m.bodies[index], m.stmt.Body.Lbrace
	if index > 0 {
		after = m.bodies[index-1].End()
	}
	for _, comment := range m.file.commentsBetween(after, clause.Pos()) {
		isAbove := !m.file.isOneLine(after, comment.Pos()) && m.column(comment) <= m.column(clause)
		if index == 0 || isAbove {
			return comment.Pos()
		}
	}
	return clause.Pos()
}

func (m *mover) column(node ast.Node) int { return m.fset.PositionFor(node.Pos(), false).Column }

// clauseSpan returns the stretch whose comments go wherever a clause does. One that can never run
// takes only those that are plainly its own: directly above it, inside it, or indented below it.
func (m *mover) clauseSpan(index int) span {
	clause := m.bodies[index]
	start, end := m.clauseStart(index), m.clauseStart(index+1)
	if clause == m.nilTaken || slices.Contains(m.taken, clause) {
		return span{start, end}
	}
	own := span{clause.Pos(), clause.End()}
	for _, comment := range slices.Backward(m.file.commentsBetween(m.stmt.Body.Lbrace, own.start)) {
		isAdjacent := comment.Pos() >= start && strings.Count(m.file.text(comment.End(), own.start), "\n") == 1
		if !isAdjacent || !m.file.beginsLine(comment.Pos()) || m.column(comment) != m.column(clause) {
			break
		}
		own.start = comment.Pos()
	}
	for _, comment := range m.file.commentsBetween(own.end, end) {
		isBelow := m.file.isOneLine(own.end, comment.Pos()) || m.column(comment) > m.column(clause)
		if !isBelow || m.file.isOneLine(comment.End(), end) {
			break
		}
		own.end = comment.End()
	}
	return own
}

// clauseText returns the comments that head a clause, and its statements with the edits made.
func (m *mover) clauseText(body *clauseBody, edits []edit) (comments, statements string) {
	index := slices.Index(m.bodies, body)
	above := strings.TrimSpace(m.file.text(m.clauseStart(index), body.Pos()))
	comments = lines(above, m.file.looseComments(body.Pos(), body.Colon))
	return comments, strings.TrimSpace(m.file.text(body.Colon+1, m.clauseStart(index+1), edits...))
}
