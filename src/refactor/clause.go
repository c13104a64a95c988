package refactor

import (
	"go/ast"
	"go/token"
	"go/types"
	"slices"
)

// A clauseBody says how the statements of one clause are tied to the function around them.
type clauseBody struct {
	*ast.CaseClause
	binding   *types.Var        // the v of `switch v := x.(type)`, if the clause uses it
	captured  []*types.Var      // the function's other variables that it uses
	returns   []*ast.ReturnStmt // those that leave the function
	exits     []*ast.BranchStmt // those that go to the end of the switch
	obstacles []Finding

	firstUses map[*types.Var]token.Pos // of each that's captured
}

func (c *compilation) readClause(s *Switch, clause *ast.CaseClause) *clauseBody {
	reader := clauseReader{c, s, &clauseBody{CaseClause: clause, firstUses: map[*types.Var]token.Pos{}}}
	for _, stmt := range clause.Body {
		ast.PreorderStack(stmt, nil, reader.visit)
	}
	return reader.body
}

type clauseReader struct {
	*compilation
	s    *Switch
	body *clauseBody
}

func (r clauseReader) visit(node ast.Node, stack []ast.Node) bool {
	if id, ok := node.(*ast.Ident); ok {
		r.use(id, stack[len(stack)-1])
	}
	if hasAncestor[*ast.FuncLit](stack) {
		return true
	}
	switch node := node.(type) {
	case *ast.DeferStmt:
		r.block("own_frame", "defer", node.Pos())
	case *ast.CallExpr:
		if r.callsBuiltin(node, "recover") {
			r.block("own_frame", "recover", node.Pos())
		}
	case *ast.ReturnStmt:
		r.leave(node)
	case *ast.BranchStmt:
		r.branch(node, stack)
	}
	return true
}

func (r clauseReader) block(reason, subject string, pos token.Pos) {
	r.body.obstacles = append(r.body.obstacles, r.finding(reason, subject, pos))
}

func (r clauseReader) use(id *ast.Ident, parent ast.Node) {
	object := r.info.Uses[id]
	if object == nil || object.Pkg() == nil {
		return
	}
	variable, isVariable := object.(*types.Var)
	_, isLabel := object.(*types.Label)
	selector, _ := parent.(*ast.SelectorExpr)
	switch {
	case object == r.info.Implicits[r.body.CaseClause]:
		r.body.binding = variable
	case object.Parent() == object.Pkg().Scope() && object.Pkg() != r.types:
		if selector == nil || selector.Sel != id {
			r.block("dot_import", id.Name, id.Pos())
		}
	case isLabel || !r.isLocal(object) || contains(r.body, object.Pos()):
	case isVariable:
		r.capture(variable, id.Pos())
	default:
		r.block("local_name", id.Name, id.Pos())
	}
}

func (r clauseReader) capture(variable *types.Var, pos token.Pos) {
	if !slices.Contains(r.body.captured, variable) {
		r.body.captured, r.body.firstUses[variable] = append(r.body.captured, variable), pos
		r.needsType(variable.Type(), pos)
	}
}

func (r clauseReader) needsType(t types.Type, pos token.Pos) {
	if !r.canWrite(t) || r.s.family.isSpelledOutIn(t) {
		r.block("unwritable_type", r.show(t), pos)
	}
}

func (r clauseReader) leave(stmt *ast.ReturnStmt) {
	r.body.returns = append(r.body.returns, stmt)
	for result := range r.s.signature.Results().Variables() {
		switch {
		case len(stmt.Results) > 0:
			r.needsType(result.Type(), stmt.Pos())
		case result.Name() == "_":
			r.block("blank_result", "return", stmt.Pos())
		default:
			r.capture(result, stmt.Pos())
		}
	}
}

func (r clauseReader) branch(stmt *ast.BranchStmt, stack []ast.Node) {
	switch {
	case stmt.Label != nil:
		if !contains(r.body, r.info.Uses[stmt.Label].Pos()) {
			r.block("jumps_out", stmt.Tok.String()+" "+stmt.Label.Name, stmt.Pos())
		}
	case stmt.Tok == token.FALLTHROUGH:
	case stmt.Tok == token.BREAK:
		if !slices.ContainsFunc(stack, isBreakable) {
			r.body.exits = append(r.body.exits, stmt)
		}
	case slices.ContainsFunc(stack, isLoop):
	case r.s.endsLoop:
		r.body.exits = append(r.body.exits, stmt)
	default:
		r.block("jumps_out", "continue", stmt.Pos())
	}
}

// findOwnType finds the first type that a clause declares. An alias or a blank makes no new one.
func (c *compilation) findOwnType(clause *ast.CaseClause) *Finding {
	for node := range ast.Preorder(clause) {
		if spec, ok := node.(*ast.TypeSpec); ok && !spec.Assign.IsValid() && spec.Name.Name != "_" {
			found := c.finding("changed_type", spec.Name.Name, spec.Pos())
			return &found
		}
	}
	return nil
}

// canWrite reports whether t can be spelled at the top level of any of the package's files.
func (c *compilation) canWrite(t types.Type) bool {
	if named, ok := t.(interface{ Obj() *types.TypeName }); ok {
		name := named.Obj()
		_, isParameter := t.(*types.TypeParam)
		isForeign := name.Pkg() != nil && name.Pkg() != c.types
		if isParameter || c.isLocal(name) || isForeign && !(name.Exported() && c.imports(name.Pkg())) {
			return false
		}
	}
	for part, owner := range partsOf(t) {
		if owner != nil && !owner.Exported() && owner.Pkg() != c.types || !c.canWrite(part) {
			return false
		}
	}
	return true
}

// imports reports whether the package's own code, apart from its tests, imports another.
func (c *compilation) imports(other *types.Package) bool {
	return slices.ContainsFunc(c.files, func(file *source) bool { return !file.isTest() && file.imports(other.Path()) })
}

func (c *compilation) callsBuiltin(call *ast.CallExpr, name string) bool {
	id, ok := ast.Unparen(call.Fun).(*ast.Ident)
	return ok && c.info.Uses[id] == types.Universe.Lookup(name)
}

func contains(node ast.Node, pos token.Pos) bool { return node.Pos() <= pos && pos < node.End() }

func hasAncestor[T ast.Node](stack []ast.Node) bool {
	return slices.ContainsFunc(stack, func(node ast.Node) bool {
		_, ok := node.(T)
		return ok
	})
}

func isLoop(node ast.Node) bool {
	switch node.(type) {
	case *ast.ForStmt, *ast.RangeStmt:
		return true
	}
	return false
}

func isBreakable(node ast.Node) bool {
	switch node.(type) {
	case *ast.SwitchStmt, *ast.TypeSwitchStmt, *ast.SelectStmt:
		return true
	}
	return isLoop(node)
}
