package refactor

import "go/types"

// findMembers lists the package's types that implement the family's interface.
func (p *Package) findMembers(family *Family) {
	for _, object := range p.topLevel() {
		named, ok := object.Type().(*types.Named)
		if !ok || named.Obj() != object || types.IsInterface(named) || named.TypeParams() != nil {
			continue
		}
		if types.Implements(named, family.iface) {
			family.members = append(family.members, named)
		} else if pointer := types.NewPointer(named); types.Implements(pointer, family.iface) {
			family.members = append(family.members, pointer)
		}
	}
}
