package refactor

import (
	"go/ast"
	"go/types"
)

// findSwitches leaves out those in the tests.
func (c *compilation) findSwitches() []*Switch {
	var switches []*Switch
	ids := map[ast.Node]int{}
	search := func(file *source, decl ast.Node, function string) {
		ast.PreorderStack(decl, nil, func(node ast.Node, stack []ast.Node) bool {
			if stmt, ok := node.(*ast.TypeSwitchStmt); ok {
				s := &Switch{
					ID: len(switches), Function: function, At: c.at(stmt.Pos()), Line: c.fset.PositionFor(stmt.Pos(), false).Line,
					file: file, decl: decl, stmt: stmt, operand: operandOf(stmt),
				}
				for _, ancestor := range stack {
					if id, isSwitch := ids[ancestor]; isSwitch {
						s.Enclosing = append(s.Enclosing, id)
					}
				}
				c.place(s, stack)
				ids[stmt] = s.ID
				switches = append(switches, s)
			}
			return true
		})
	}
	for _, file := range c.files {
		if file.isTest() {
			continue
		}
		for _, decl := range file.syntax.Decls {
			switch decl := decl.(type) {
			case *ast.FuncDecl:
				search(file, decl, c.functionName(decl))
			case *ast.GenDecl:
				for _, spec := range decl.Specs {
					if spec, ok := spec.(*ast.ValueSpec); ok {
						search(file, spec, spec.Names[0].Name)
					}
				}
			}
		}
	}
	return switches
}

func (c *compilation) functionName(decl *ast.FuncDecl) string {
	if decl.Recv == nil {
		return decl.Name.Name
	}
	return c.receiverOf(decl).Name() + "." + decl.Name.Name
}

// place records where a switch stands in its function, given the statements around it.
func (c *compilation) place(s *Switch, stack []ast.Node) {
	var body *ast.BlockStmt
	body, s.signature = c.enclosingFunction(stack)
	if decl, ok := s.decl.(*ast.FuncDecl); ok {
		outermost := c.info.Defs[decl.Name].Type().(*types.Signature)
		s.IsGeneric = outermost.TypeParams().Len()+outermost.RecvTypeParams().Len() > 0
	}
	switch parent := stack[len(stack)-1].(type) {
	case *ast.LabeledStmt:
		s.label = parent
	case *ast.BlockStmt:
		isLast := parent.List[len(parent.List)-1] == s.stmt
		s.endsFunction = isLast && parent == body
		s.endsLoop = isLast && isLoop(stack[len(stack)-2])
	}
}

// findObstacles lists what keeps a switch in place, whichever of its clauses would move.
func (c *compilation) findObstacles(s *Switch) []Finding {
	if s.file.isFixed() {
		return []Finding{c.finding("fixed_file", s.file.Name, s.stmt.Pos())}
	}
	if s.label != nil {
		return []Finding{c.finding("labeled", s.label.Label.Name, s.label.Pos())}
	}
	for _, name := range []string{"nil", "true", "false"} {
		if object := c.types.Scope().Lookup(name); object != nil {
			return []Finding{c.finding("redeclared", name, object.Pos())}
		}
	}
	for node := range ast.Preorder(s.decl) {
		id, ok := node.(*ast.Ident)
		if ok && (id.Name == "nil" || id.Name == "true" || id.Name == "false") && c.isLocal(c.info.Defs[id]) {
			return []Finding{c.finding("redeclared", id.Name, id.Pos())}
		}
	}
	return nil
}

func operandOf(stmt *ast.TypeSwitchStmt) ast.Expr {
	var guard ast.Expr
	if assign, ok := stmt.Assign.(*ast.AssignStmt); ok {
		guard = assign.Rhs[0]
	} else {
		guard = stmt.Assign.(*ast.ExprStmt).X
	}
	return ast.Unparen(guard).(*ast.TypeAssertExpr).X
}

func clausesOf(stmt *ast.TypeSwitchStmt) []*ast.CaseClause {
	var clauses []*ast.CaseClause
	for _, clause := range stmt.Body.List {
		clauses = append(clauses, clause.(*ast.CaseClause))
	}
	return clauses
}
