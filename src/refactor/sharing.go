package refactor

import (
	"go/ast"
	"go/token"
	"go/types"
	"slices"
)

// sharing says how the variables of one top-level function can change after they're declared.
type sharing struct {
	writes   map[*types.Var][]token.Pos
	aliased  map[*types.Var]bool        // A pointer or a closure can change it at any time.
	enclosed map[*types.Var][]token.Pos // where a closure uses it
}

func findSharing(info *types.Info, decl ast.Node) sharing {
	found := sharing{map[*types.Var][]token.Pos{}, map[*types.Var]bool{}, map[*types.Var][]token.Pos{}}
	ast.PreorderStack(decl, nil, func(node ast.Node, stack []ast.Node) bool {
		isEnclosed := func(variable *types.Var) bool {
			return slices.ContainsFunc(stack, func(ancestor ast.Node) bool {
				_, isClosure := ancestor.(*ast.FuncLit)
				return isClosure && !contains(ancestor, variable.Pos())
			})
		}
		write := func(places ...ast.Expr) {
			for _, place := range places {
				if variable := variableHolding(info, place); variable != nil {
					found.writes[variable] = append(found.writes[variable], place.Pos())
					found.aliased[variable] = found.aliased[variable] || isEnclosed(variable)
				}
			}
		}
		alias := func(place ast.Expr) { found.aliased[variableHolding(info, place)] = true }

		switch node := node.(type) {
		case *ast.Ident:
			if variable, ok := info.Uses[node].(*types.Var); ok && isEnclosed(variable) {
				found.enclosed[variable] = append(found.enclosed[variable], node.Pos())
			}
		case *ast.AssignStmt:
			write(node.Lhs...)
		case *ast.IncDecStmt:
			write(node.X)
		case *ast.RangeStmt:
			write(node.Key, node.Value)
			for _, declared := range []ast.Expr{node.Key, node.Value} {
				// Before Go 1.22, each turn of the loop assigns to the same variables.
				id, _ := declared.(*ast.Ident)
				if variable, ok := info.Defs[id].(*types.Var); ok {
					found.writes[variable] = append(found.writes[variable], id.Pos())
				}
			}
		case *ast.UnaryExpr:
			if node.Op == token.AND {
				alias(node.X)
			}
		case *ast.SliceExpr:
			if isArray(info.TypeOf(node.X)) {
				alias(node.X)
			}
		case *ast.SelectorExpr:
			if selection := info.Selections[node]; selection != nil && selection.Kind() == types.MethodVal {
				receiver := selection.Obj().(*types.Func).Signature().Recv()
				if receiver != nil && isPointer(receiver.Type()) && !isPointer(selection.Recv()) {
					alias(node.X)
				}
			}
		}
		return true
	})
	return found
}

// rememberSharing returns a findSharing that searches each function once, however many switches it has.
func rememberSharing(info *types.Info) func(decl ast.Node) sharing {
	found := map[ast.Node]sharing{}
	return func(decl ast.Node) sharing {
		if _, isKnown := found[decl]; !isKnown {
			found[decl] = findSharing(info, decl)
		}
		return found[decl]
	}
}

// variableHolding returns the variable that a place is a part of, as x is for x.counts[2] if that's
// an array. It returns nil if the place is behind a pointer, a slice or a map.
func variableHolding(info *types.Info, place ast.Expr) *types.Var {
	switch place := ast.Unparen(place).(type) {
	case *ast.Ident:
		variable, _ := info.Uses[place].(*types.Var)
		return variable
	case *ast.SelectorExpr:
		if selection := info.Selections[place]; selection != nil && !selection.Indirect() {
			return variableHolding(info, place.X)
		}
	case *ast.IndexExpr:
		if isArray(info.TypeOf(place.X)) {
			return variableHolding(info, place.X)
		}
	}
	return nil
}

// isArray takes nil too, which is the type of what couldn't be checked in another build.
func isArray(t types.Type) bool {
	if t == nil {
		return false
	}
	_, ok := t.Underlying().(*types.Array)
	return ok
}

func isPointer(t types.Type) bool {
	_, ok := t.Underlying().(*types.Pointer)
	return ok
}

// neverChanges reports whether a copy of the variable is as good as the variable, at any time.
func (s sharing) neverChanges(variable *types.Var) bool {
	return !s.aliased[variable] && len(s.writes[variable]) == 0 && variable.Kind() != types.ResultVar
}

// The switch copied nothing, so a call mustn't copy much.
const maxCopiedBytes = 256

// needsPointer reports whether the clauses could tell a copy of the variable from the variable, or
// the copy would be slow.
func (m *mover) needsPointer(variable *types.Var) bool {
	isMoved := func(pos token.Pos) bool {
		return slices.ContainsFunc(m.taken, func(body *clauseBody) bool { return body != nil && contains(body, pos) })
	}
	return m.sharing.aliased[variable] || m.config.Sizes.Sizeof(variable.Type()) > maxCopiedBytes ||
		slices.ContainsFunc(m.sharing.writes[variable], isMoved) ||
		slices.ContainsFunc(m.sharing.enclosed[variable], isMoved) && !m.sharing.neverChanges(variable)
}
