package refactor

import (
	"go/ast"
	"go/token"
	"slices"
)

// terminates reports whether the statements end in what the Go specification calls a terminating
// statement. The exits count as returns.
func (c *compilation) terminates(list []ast.Stmt, exits []*ast.BranchStmt) bool {
	if len(list) == 0 {
		return false
	}
	return c.isTerminating(list[len(list)-1], "", exits)
}

func (c *compilation) isTerminating(stmt ast.Stmt, label string, exits []*ast.BranchStmt) bool {
	var clauses *ast.BlockStmt
	switch stmt := stmt.(type) {
	case *ast.ReturnStmt:
		return true
	case *ast.BranchStmt:
		return stmt.Tok == token.GOTO || stmt.Tok == token.FALLTHROUGH || slices.Contains(exits, stmt)
	case *ast.ExprStmt:
		call, ok := ast.Unparen(stmt.X).(*ast.CallExpr)
		return ok && c.callsBuiltin(call, "panic")
	case *ast.BlockStmt:
		return c.terminates(stmt.List, exits)
	case *ast.LabeledStmt:
		return c.isTerminating(stmt.Stmt, stmt.Label.Name, exits)
	case *ast.IfStmt:
		return c.terminates(stmt.Body.List, exits) && c.isTerminating(stmt.Else, "", exits)
	case *ast.ForStmt:
		return stmt.Cond == nil && !hasBreak(stmt.Body, label)
	case *ast.SwitchStmt:
		clauses = stmt.Body
	case *ast.TypeSwitchStmt:
		clauses = stmt.Body
	case *ast.SelectStmt:
		return !hasBreak(stmt.Body, label) && !slices.ContainsFunc(stmt.Body.List, func(clause ast.Stmt) bool {
			return !c.terminates(clause.(*ast.CommClause).Body, exits)
		})
	default:
		return false
	}
	hasDefault := false
	for _, clause := range clauses.List {
		clause := clause.(*ast.CaseClause)
		if !c.terminates(clause.Body, exits) {
			return false
		}
		hasDefault = hasDefault || clause.List == nil
	}
	return hasDefault && !hasBreak(clauses, label)
}

// hasBreak reports whether anything breaks out of the statement that has this body and label.
func hasBreak(body *ast.BlockStmt, label string) bool {
	found := false
	ast.PreorderStack(body, nil, func(node ast.Node, stack []ast.Node) bool {
		if branch, ok := node.(*ast.BranchStmt); ok && branch.Tok == token.BREAK {
			if branch.Label == nil {
				found = found || !slices.ContainsFunc(stack, isBreakable)
			} else {
				found = found || branch.Label.Name == label
			}
		}
		_, isFunction := node.(*ast.FuncLit)
		return !isFunction
	})
	return found
}
