package refactor

import (
	"fmt"
	"go/ast"
	"go/types"
	"slices"
	"strings"
)

// A Move mirrors the type in plan.stet.
type Move struct {
	SwitchID      int
	Method        string
	MemberClauses []*int
	NilClause     *int
}

// Rewrite makes the moves, and returns all of the folder's files. It doesn't check the result.
func (p *Package) Rewrite(moves []Move) ([]File, error) {
	editors := map[*source]*editor{}
	open := func(file *source) *editor {
		if editors[file] == nil {
			editors[file] = p.newEditor(file)
		}
		return editors[file]
	}

	declarations := map[*Family][]string{}
	for _, move := range moves {
		m := p.newMover(move)
		m.replaceSwitch(open(m.file))
		home := p.fileAt(m.family.named.Obj().Pos())
		declarations[m.family] = append(declarations[m.family], m.method+m.signatureIn(open(home), m.params))
		for i, member := range m.family.members {
			name := declarationOf(member)
			if ast.IsGenerated(p.fileAt(name.Pos()).syntax) {
				name = m.family.named.Obj()
			}
			e := open(p.fileAt(name.Pos()))
			e.addMethod(name, m.methodFor(member, m.taken[i], e))
		}
	}
	for family, added := range declarations {
		open(p.fileAt(family.named.Obj().Pos())).extendInterface(family, added)
	}

	for _, e := range editors {
		e.markRemainingUses()
	}
	files := slices.Clone(p.folder)
	for _, file := range p.files {
		if e := editors[file]; e != nil {
			e.keepEffects(editors)
			result, err := e.finish()
			if err != nil {
				return nil, fmt.Errorf("%s:%w", file.Name, err)
			}
			files[slices.IndexFunc(files, func(old File) bool { return old.Name == file.Name })] = result
		}
	}
	return files, nil
}

func (e *editor) extendInterface(family *Family, declarations []string) {
	list := e.typeSpec(family.named.Obj()).Type.(*ast.InterfaceType).Methods
	if e.file.isOneLine(list.Opening, list.Closing) {
		e.insert(list.Opening+1, "\n")
	}
	e.insert(list.Closing, "\n"+lines(declarations...)+"\n")
}

// addMethod puts a method below a type's declaration, and below the methods that directly follow it.
func (e *editor) addMethod(beside *types.TypeName, method string) {
	decls := e.file.syntax.Decls
	last := slices.Index(decls, e.declAt(beside.Pos()))
	for last+1 < len(decls) && e.receiverOf(decls[last+1]) == beside {
		last++
	}
	end, next := decls[last].End(), e.file.syntax.FileEnd
	if last+1 < len(decls) {
		next = decls[last+1].Pos()
	}
	end = e.file.pastTrailingComments(end, next)
	if !strings.HasPrefix(strings.TrimSpace(e.file.text(end, next)), ";") {
		method += "\n"
	}
	e.insert(end, "\n\n"+method)
}

// A shape is how the methods tell the function what their clause did.
type shape int

const (
	goesOn    shape = iota // The function always goes on after the switch.
	returns                // It always returns, with the method's results.
	mayReturn              // It returns if the method's last result is true.
)

// A mover writes the code for one Move.
type mover struct {
	*Package
	*Switch
	method   string
	taken    []*clauseBody // for each member, or nil if it takes no clause
	nilTaken *clauseBody
	params   []*types.Var    // the function's variables that the methods are passed
	names    map[string]bool // all that are written in the function
	locals   map[string]bool // those that it or the new code declares
	sharing  sharing
	rebuilt  *types.Var // the operand, if the methods can make it again from their receiver
	shape    shape
}

func (p *Package) newMover(move Move) *mover {
	m := &mover{Package: p, Switch: p.switches[move.SwitchID], method: move.Method}
	if move.NilClause != nil {
		m.nilTaken = m.bodies[*move.NilClause]
	}
	for _, clause := range move.MemberClauses {
		var body *clauseBody
		if clause != nil {
			body = m.bodies[*clause]
			m.params = append(m.params, body.captured...)
		}
		m.taken = append(m.taken, body)
	}
	slices.SortFunc(m.params, func(a, b *types.Var) int { return int(a.Pos() - b.Pos()) })
	m.params = slices.Compact(m.params)
	m.names, m.locals = map[string]bool{}, map[string]bool{}
	for node := range ast.Preorder(m.decl) {
		if id, ok := node.(*ast.Ident); ok {
			m.names[id.Name] = true
			if object, isDeclared := p.info.Defs[id]; isDeclared && (object == nil || p.isLocal(object)) {
				m.locals[id.Name] = true
			}
		}
	}
	m.sharing = findSharing(p.info, m.decl)
	if operand := m.operandVariable(); operand != nil && !m.needsPointer(operand) {
		m.rebuilt = operand
		m.params = slices.DeleteFunc(m.params, func(param *types.Var) bool { return param == operand })
	}
	m.shape = m.chooseShape()
	return m
}

func (m *mover) chooseShape() shape {
	someReturn, allEnd := false, true
	for _, body := range m.taken {
		someReturn = someReturn || body != nil && len(body.returns) > 0
		allEnd = allEnd && body != nil && len(body.exits) == 0 && m.terminates(body.Body, nil)
	}
	hasResults := m.signature.Results().Len() > 0
	switch {
	case !hasResults && (m.endsFunction || !someReturn):
		return goesOn
	case allEnd:
		return returns
	case someReturn:
		return mayReturn
	}
	return goesOn
}

// freshName names a new variable, with a name like the one wanted that nothing in the switch's function has.
func (m *mover) freshName(wanted string) string {
	name := wanted
	for n := 2; m.names[name] || m.types.Scope().Lookup(name) != nil; n++ {
		name = fmt.Sprint(wanted, n)
	}
	m.locals[name] = true
	return name
}

func (m *mover) hides(name string) bool { return m.locals[name] }

// resultNames returns a name for each of the function's results.
func (m *mover) resultNames() []string {
	count := m.signature.Results().Len()
	if count == 1 {
		return []string{"result"}
	}
	var names []string
	for i := range count {
		names = append(names, fmt.Sprint("result", i+1))
	}
	return names
}
