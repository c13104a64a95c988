package refactor

import (
	"go/ast"
	"go/token"
	"go/types"
	"maps"
	"slices"
)

// A flow is a place where a value of one type may become a value of an interface type.
type flow struct {
	from, to types.Type // to is nil if a type parameter or reflection hides it
	pos      token.Pos
}

// traffic lists all the ways in which the surveyed code fills interface values.
type traffic struct {
	conversions []flow // those that the compiler checks
	assertions  []flow // those that depend on the methods that a value turns out to have
}

var anyType = types.Universe.Lookup("any").Type()

// These packages' generic code holds and compares values, but never makes one out of another type.
var plainGenerics = []string{"cmp", "iter", "maps", "slices", "sync/atomic"}

// findTraffic searches the packages, and gives our types as c knows them.
func (c *compilation) findTraffic(packages []*compilation) *traffic {
	finder := &trafficFinder{}
	for _, searched := range packages {
		finder.search(searched)
	}
	finder.allowForReflection(packages)
	for i, conversion := range finder.found.conversions {
		finder.found.conversions[i] = flow{c.native(conversion.from), c.native(conversion.to), conversion.pos}
	}
	return &finder.found
}

type trafficFinder struct {
	*compilation // the one being searched
	found        traffic
}

func (f *trafficFinder) search(c *compilation) {
	f.compilation = c
	for _, file := range c.files {
		ast.PreorderStack(file.syntax, nil, f.visit)
	}
	byPosition := func(a, b *ast.Ident) int { return int(a.Pos() - b.Pos()) }
	for _, id := range slices.SortedFunc(maps.Keys(c.info.Instances), byPosition) {
		f.instantiate(id)
	}
}

// visit covers each place where the Go specification asks that a value be assignable.
func (f *trafficFinder) visit(node ast.Node, stack []ast.Node) bool {
	switch node := node.(type) {
	case *ast.AssignStmt:
		f.assign(node.Rhs, func(i int) types.Type { return f.destination(node.Lhs[i]) })
	case *ast.ValueSpec:
		f.assign(node.Values, func(i int) types.Type { return f.destination(node.Names[i]) })
	case *ast.ReturnStmt:
		_, signature := f.enclosingFunction(stack)
		f.assign(node.Results, func(i int) types.Type { return signature.Results().At(i).Type() })
	case *ast.CallExpr:
		f.assign(node.Args, func(i int) types.Type { return f.parameter(node, i) })
	case *ast.CompositeLit:
		f.fill(node)
	case *ast.SendStmt:
		f.convert(node.Value, elementOf(f.info.TypeOf(node.Chan)))
	case *ast.IndexExpr:
		if container := f.info.Types[node.X]; container.IsValue() && f.info.Types[node.Index].IsValue() {
			f.convert(node.Index, keyOf(container.Type))
		}
	case *ast.RangeStmt:
		for i, variable := range []ast.Expr{node.Key, node.Value} {
			if variable != nil && node.Tok == token.ASSIGN {
				for _, part := range rangeTypes(f.info.TypeOf(node.X), i) {
					f.add(part, f.destination(variable), variable.Pos())
				}
			}
		}
	case *ast.TypeAssertExpr:
		if node.Type != nil {
			f.assert(node.X, node.Type)
		}
	case *ast.TypeSwitchStmt:
		for _, clause := range clausesOf(node) {
			for _, expr := range clause.List {
				f.assert(operandOf(node), expr)
			}
		}
	}
	return true
}

// destination returns the type that an assignment stores. A blank stores nothing.
func (f *trafficFinder) destination(variable ast.Expr) types.Type {
	if id, ok := ast.Unparen(variable).(*ast.Ident); ok && id.Name == "_" {
		return types.Typ[types.Invalid]
	}
	return f.info.TypeOf(variable)
}

func (f *trafficFinder) parameter(call *ast.CallExpr, i int) types.Type {
	callee := f.info.Types[call.Fun]
	if callee.IsType() {
		return callee.Type
	}
	if callee.IsBuiltin() && f.info.Types[call].Value != nil {
		return types.Typ[types.Invalid]
	}
	signature, ok := callee.Type.Underlying().(*types.Signature)
	if !ok {
		return nil
	}
	last := signature.Params().Len() - 1
	if signature.Variadic() && i >= last && !call.Ellipsis.IsValid() {
		return elementOf(signature.Params().At(last).Type())
	}
	return signature.Params().At(i).Type()
}

func (f *trafficFinder) fill(literal *ast.CompositeLit) {
	t := f.info.TypeOf(literal)
	if pointer, ok := t.Underlying().(*types.Pointer); ok {
		t = pointer.Elem()
	}
	record, isStruct := t.Underlying().(*types.Struct)
	for i, element := range literal.Elts {
		pair, isKeyed := element.(*ast.KeyValueExpr)
		switch {
		case isStruct && isKeyed:
			f.convert(pair.Value, f.info.TypeOf(pair.Key))
		case isStruct:
			f.convert(element, record.Field(i).Type())
		case isKeyed:
			f.convert(pair.Key, keyOf(t))
			f.convert(pair.Value, elementOf(t))
		default:
			f.convert(element, elementOf(t))
		}
	}
}

func elementOf(container types.Type) types.Type {
	if container, ok := container.Underlying().(interface{ Elem() types.Type }); ok {
		return container.Elem()
	}
	return nil
}

func keyOf(container types.Type) types.Type {
	switch container := container.Underlying().(type) {
	case *types.Map:
		return container.Key()
	case *types.Interface:
		return nil
	}
	return types.Typ[types.Int]
}

// rangeTypes lists the types that ranging over a container may give its first or second variable.
// Where a type parameter hides that, it lists all that the container's type is made of.
func rangeTypes(container types.Type, i int) []types.Type {
	switch t := container.Underlying().(type) {
	case *types.Pointer:
		return rangeTypes(t.Elem(), i)
	case *types.Array, *types.Slice, *types.Map:
		if i == 0 {
			return []types.Type{keyOf(t)}
		}
		return []types.Type{elementOf(t)}
	case *types.Chan:
		return []types.Type{t.Elem()}
	case *types.Signature:
		if yield, ok := t.Params().At(0).Type().Underlying().(*types.Signature); ok {
			return []types.Type{yield.Params().At(i).Type()}
		}
	}
	return slices.Collect(reachableTypes(container))
}

func (f *trafficFinder) assign(values []ast.Expr, target func(int) types.Type) {
	for i, value := range values {
		if tuple, ok := f.info.TypeOf(value).(*types.Tuple); ok {
			for j := range tuple.Len() {
				f.add(tuple.At(j).Type(), target(j), value.Pos())
			}
		} else if f.info.Types[value].IsValue() {
			f.convert(value, target(i))
		}
	}
}

func (f *trafficFinder) convert(value ast.Expr, to types.Type) {
	if from := f.info.Types[value]; from.IsValue() && !from.IsNil() {
		f.add(from.Type, to, value.Pos())
	}
}

func (f *trafficFinder) add(from, to types.Type, pos token.Pos) {
	if to != nil && (!types.IsInterface(to) || types.Identical(from, to)) {
		return
	}
	f.found.conversions = append(f.found.conversions, flow{from, to, pos})

	// Whoever gets a pointer to an interface may fill it by reflection, as errors.As does.
	if pointer, ok := from.Underlying().(*types.Pointer); ok && types.IsInterface(pointer.Elem()) {
		f.found.assertions = append(f.found.assertions, flow{anyType, pointer.Elem(), pos})
	}
}

func (f *trafficFinder) assert(value, target ast.Expr) {
	from, to := f.info.TypeOf(value), f.info.Types[target]
	switch {
	case !to.IsType():
	case types.IsInterface(to.Type):
		f.found.assertions = append(f.found.assertions, flow{from, to.Type, target.Pos()})
	default:
		// The code expects to find this type in the interface, so we do too.
		f.add(to.Type, from, target.Pos())
	}
}

// instantiate allows for all that generic code can do with its type arguments.
func (f *trafficFinder) instantiate(id *ast.Ident) {
	generic := f.info.Uses[id]
	if generic.Pkg() != nil && slices.Contains(plainGenerics, generic.Pkg().Path()) {
		return
	}
	parameters := generic.Type().(interface{ TypeParams() *types.TypeParamList }).TypeParams()
	for i := range parameters.Len() {
		argument := f.info.Instances[id].TypeArgs.At(i)
		f.add(argument, parameters.At(i).Constraint(), id.Pos())
		f.add(types.NewPointer(argument), anyType, id.Pos())
	}
}
