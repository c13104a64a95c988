package refactor

import (
	"go/ast"
	"go/token"
	"go/types"
	"slices"
	"strings"
)

// operandVariable returns the function's variable that is switched over, if it's just that.
func (m *mover) operandVariable() *types.Var {
	id, _ := ast.Unparen(m.operand).(*ast.Ident)
	if variable, ok := m.info.Uses[id].(*types.Var); ok && m.isLocal(variable) {
		return variable
	}
	return nil
}

// replaceSwitch puts a call of the method in the switch's place. nil has no methods, so its clause
// stays here, behind a test.
func (m *mover) replaceSwitch(e *editor) {
	var setup []string
	var kept []ast.Node
	for index := range m.bodies {
		kept = append(kept, m.clauseSpan(index))
	}
	if m.stmt.Init != nil {
		setup = append(setup, m.file.text(m.stmt.Init.Pos(), m.stmt.Init.End()))
		kept = append(kept, m.stmt.Init)
	}
	var value string
	if variable := m.operandVariable(); variable != nil {
		value = variable.Name()
	} else {
		// The operand has to be evaluated just once.
		if assign, ok := m.stmt.Assign.(*ast.AssignStmt); ok {
			value = assign.Lhs[0].(*ast.Ident).Name
		} else {
			value = m.freshName(initialOf(m.family.named))
		}
		setup = append(setup, value+" := "+m.file.text(m.operand.Pos(), m.operand.End()))
		kept = append(kept, m.operand)
	}

	var text string
	switch len(setup) {
	case 0:
		text = m.nilTest("", value)
	case 1:
		text = m.nilTest(setup[0]+"; ", value)
	default:
		text = block(setup[0], m.nilTest(setup[1]+"; ", value))
	}
	text = lines(m.file.looseComments(m.stmt.Pos(), m.stmt.End(), kept...), text)
	e.edits = append(e.edits, edit{m.stmt.Pos(), m.stmt.End(), text})

	for _, body := range m.bodies {
		e.removed[body.CaseClause] = body != m.nilTaken
		for _, pattern := range body.List {
			e.removed[pattern] = true
		}
	}
}

func (m *mover) nilTest(setup, value string) string {
	call, onNil := m.call(value), m.nilStatements(value)
	isBreak := func(exit *ast.BranchStmt) bool { return exit.Tok == token.BREAK }
	switch {
	case onNil == "":
		return "if " + setup + value + " != nil " + block(call)
	case slices.ContainsFunc(m.nilTaken.exits, isBreak):
		return "switch " + setup + block("case "+value+" == nil:", onNil, "default:", call)
	case setup == "" && m.terminates(m.nilTaken.Body, nil):
		return lines("if "+value+" == nil "+block(onNil), call)
	}
	return "if " + setup + value + " == nil " + block(onNil) + " else " + block(call)
}

func (m *mover) nilStatements(value string) string {
	if m.nilTaken == nil {
		return ""
	}
	binding := ""
	if v := m.nilTaken.binding; v != nil {
		operand := m.operandVariable()
		isSame := m.sharing.neverChanges(v) && (operand == nil || m.sharing.neverChanges(operand))
		if v.Name() != value || !isSame {
			binding = v.Name() + " := " + value
		}
	}
	comments, statements := m.clauseText(m.nilTaken, nil)
	return lines(comments, binding, statements)
}

func (m *mover) call(value string) string {
	var arguments []string
	for _, param := range m.params {
		arguments = append(arguments, m.ifPointer(param, "&")+param.Name())
	}
	call := value + "." + m.method + "(" + strings.Join(arguments, ", ") + ")"
	names := strings.Join(m.resultNames(), ", ")
	switch {
	case m.shape == goesOn:
		return call
	case m.shape == returns && names == "":
		return lines(call, "return")
	case m.shape == returns:
		return "return " + call
	case names == "":
		return "if " + call + " " + block("return")
	}
	return "if " + names + ", done := " + call + "; done " + block("return "+names)
}
