package refactor

import (
	"go/ast"
	"go/token"
	"go/types"
	"slices"
	"strings"
	"unicode"
)

// signatureIn writes the method's parameters and results. Only those that are used get a name.
func (m *mover) signatureIn(e *editor, used []*types.Var) string {
	var params, results []string
	for _, param := range m.params {
		name := "_"
		if slices.Contains(used, param) {
			name = param.Name()
		}
		params = append(params, name+" "+m.ifPointer(param, "*")+e.spell(param.Type(), nothingIsHidden))
	}
	if m.shape != goesOn {
		for result := range m.signature.Results().Variables() {
			results = append(results, e.spell(result.Type(), nothingIsHidden))
		}
	}
	if m.shape == mayReturn {
		results = append(results, "bool")
	}
	return "(" + strings.Join(params, ", ") + ") (" + strings.Join(results, ", ") + ")"
}

func (m *mover) ifPointer(variable *types.Var, operator string) string {
	if m.needsPointer(variable) {
		return operator
	}
	return ""
}

// methodFor writes a member's method, from the clause that it takes, for the file that e edits.
func (m *mover) methodFor(member types.Type, body *clauseBody, e *editor) string {
	ending := ""
	if m.shape == mayReturn && (body == nil || !m.terminates(body.Body, body.exits)) {
		ending = m.exit(e)
	}
	if body == nil {
		return "func (" + e.show(member) + ") " + m.method + m.signatureIn(e, nil) + block(ending)
	}

	// In a clause, `x := ...` hides the function's x. Beside a parameter it would assign to it.
	needsBlock := slices.ContainsFunc(body.captured, func(variable *types.Var) bool {
		return m.info.Scopes[body.CaseClause].Lookup(variable.Name()) != nil
	})

	v, usesOperand := body.binding, slices.Contains(body.captured, m.rebuilt)
	var receiver, operand, binding string
	if v != nil && !needsBlock && types.Identical(v.Type(), member) {
		receiver = v.Name()
	} else if v != nil || usesOperand {
		receiver = m.freshName(initialOf(member))
	}
	if usesOperand {
		operand = "var " + m.rebuilt.Name() + " " + e.spell(m.rebuilt.Type(), m.hides) + " = " + receiver
	}
	if v != nil && receiver != v.Name() {
		// In a shared case, a default or a case for an interface, the variable is an interface.
		binding = "var " + v.Name() + " " + e.spell(v.Type(), m.hides) + " = " + receiver
	}

	comments, statements := m.clauseText(body, m.editsFor(body, e))
	statements = lines(binding, statements)
	if needsBlock {
		statements = block(statements)
	}
	heading := "func (" + receiver + " " + e.show(member) + ") " + m.method + m.signatureIn(e, body.captured)
	return lines(comments, heading+block(operand, statements, ending))
}

func initialOf(t types.Type) string {
	if first := []rune(declarationOf(t).Name())[0]; unicode.IsLetter(first) {
		return string(unicode.ToLower(first))
	}
	return "x"
}

// exit writes the statement that makes the function go on after the switch.
func (m *mover) exit(e *editor) string {
	if m.shape != mayReturn {
		return "return"
	}
	var values []string
	for result := range m.signature.Results().Variables() {
		values = append(values, m.zero(result.Type(), e))
	}
	return "return " + strings.Join(append(values, "false"), ", ")
}

func (m *mover) zero(t types.Type, e *editor) string {
	switch underlying := t.Underlying().(type) {
	case *types.Struct, *types.Array:
		return e.spell(t, m.hides) + "{}"
	case *types.Basic:
		switch kind := underlying.Info(); {
		case kind&types.IsBoolean != 0:
			return "false"
		case kind&types.IsString != 0:
			return `""`
		case kind&types.IsNumeric != 0:
			return "0"
		}
	}
	return "nil"
}

// editsFor lists the changes that make a clause's statements do the same in a method.
func (m *mover) editsFor(body *clauseBody, e *editor) []edit {
	var edits []edit
	for _, stmt := range body.exits {
		edits = append(edits, edit{stmt.Pos(), stmt.End(), m.exit(e)})
	}
	for _, stmt := range body.returns {
		edits = append(edits, m.returnEdits(stmt)...)
	}
	for _, stmt := range body.Body {
		ast.PreorderStack(stmt, nil, func(node ast.Node, stack []ast.Node) bool {
			id, _ := node.(*ast.Ident)
			switch object := m.info.Uses[id].(type) {
			case *types.Var:
				if slices.Contains(body.captured, object) && m.needsPointer(object) {
					edits = append(edits, dereference(id, object.Type(), stack[len(stack)-1]))
				}
			case *types.PkgName:
				isHidden := func(name string) bool { return name != id.Name && m.hides(name) }
				edits = append(edits, edit{id.Pos(), id.End(), e.nameFor(object.Imported(), id.Name, isHidden)})
			}
			return true
		})
	}
	return edits
}

func (m *mover) returnEdits(stmt *ast.ReturnStmt) []edit {
	var flag []string
	if m.shape == mayReturn {
		flag = []string{"true"}
	}
	switch results := m.signature.Results(); {
	case len(stmt.Results) == 0:
		var values []string
		for result := range results.Variables() {
			values = append(values, m.ifPointer(result, "*")+result.Name())
		}
		return []edit{{stmt.Pos(), stmt.End(), "return " + strings.Join(append(values, flag...), ", ")}}
	case flag == nil:
		return nil
	case len(stmt.Results) == results.Len():
		return []edit{{stmt.End(), stmt.End(), ", true"}}
	}
	// It returns all the results of one call, and nothing can be added to those.
	names := strings.Join(m.resultNames(), ", ")
	return []edit{
		{stmt.Pos(), stmt.Pos() + token.Pos(len("return")), "{\n" + names + " := "},
		{stmt.End(), stmt.End(), "\nreturn " + names + ", true\n}"},
	}
}

// dereference rewrites a use of a variable of type t, for a method that has a pointer to it.
func dereference(id *ast.Ident, t types.Type, parent ast.Node) edit {
	var operand ast.Expr // what would bind more tightly than a star
	switch parent := parent.(type) {
	case *ast.SelectorExpr:
		if !isPointer(t) && !types.IsInterface(t) {
			return edit{id.Pos(), id.End(), id.Name}
		}
		operand = parent.X
	case *ast.IndexExpr:
		operand = parent.X
	case *ast.SliceExpr:
		operand = parent.X
	case *ast.TypeAssertExpr:
		operand = parent.X
	case *ast.CallExpr:
		operand = parent.Fun
	}
	if operand == id {
		return edit{id.Pos(), id.End(), "(*" + id.Name + ")"}
	}
	return edit{id.Pos(), id.End(), " *" + id.Name} // Without the space, a/b would open a comment.
}
