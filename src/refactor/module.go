package refactor

import (
	"errors"
	"fmt"
	"go/ast"
	"go/token"
	"go/types"
	"slices"
)

// These types mirror those of golang.stet, which describes them.

type Module struct {
	OwnPath   string
	Neighbors []Neighbor
}

type Neighbor struct {
	Path       string
	Files      []File
	IsImporter bool
}

type Needs struct {
	Importer string
	Imports  []string
}

// A program is what Go would compile for our package's importers and for their tests.
type program struct {
	fset      *token.FileSet
	own       *folder
	importers []*folder
	folders   map[string]*folder // by import path
	units     []*unit            // each comes after those that it imports

	planned    map[[2]*folder]*unit // by folder and by whose tests it's for; nil while it's being planned
	dependence map[[2]*folder]bool
}

// A folder is one of the module's packages, parsed.
type folder struct {
	contents
	path       string
	isImporter bool
	units      []*unit // all its versions, and its external tests
}

// A unit is one compilation. A package's tests can add to it, so Go compiles it again with them, along
// with whatever they import that depends on it. The types of two such versions aren't identical.
type unit struct {
	*compilation // nil until checkUnit has checked it
	folder       *folder
	path         string
	sources      []*source
	imports      map[string]*unit // nil for one that comes from export data
}

// An importerError says which package is at fault.
type importerError struct {
	path  string
	cause error
}

func (e importerError) Error() string {
	return fmt.Sprintf("the importer %s can't be checked: %v", e.path, e.cause)
}

// ImportersNeeds returns the paths whose export data Load will need for the importers. None of them
// depends on our package, which Go couldn't compile after a rewrite that was cut short.
func ImportersNeeds(files []File, module *Module) ([]Needs, error) {
	fset := token.NewFileSet()
	parsed, err := sortOut(fset, files, false)
	if err != nil {
		return nil, err
	}
	m, err := planProgram(fset, parsed, module)
	if err != nil {
		return nil, err
	}
	var needs []Needs
	for _, u := range m.units {
		var paths []string
		for path, source := range u.imports {
			if source == nil {
				paths = append(paths, path)
			}
		}
		needs = append(needs, Needs{u.path, distinct(paths)})
	}
	return needs, nil
}

// planProgram parses the importers, and lists the units. It doesn't check them.
func planProgram(fset *token.FileSet, ours contents, module *Module) (*program, error) {
	own := &folder{contents: ours, path: module.OwnPath}
	m := &program{
		fset: fset, own: own, folders: map[string]*folder{own.path: own},
		planned: map[[2]*folder]*unit{}, dependence: map[[2]*folder]bool{},
	}
	for _, neighbor := range module.Neighbors {
		parsed, err := sortOut(fset, neighbor.Files, true)
		if err != nil && neighbor.IsImporter {
			return nil, importerError{neighbor.Path, err}
		} else if err != nil {
			continue // If anything imports it, go list will refuse that.
		}
		f := &folder{contents: parsed, path: neighbor.Path, isImporter: neighbor.IsImporter}
		if f.testsNeedAnotherBuild() {
			f.contents = contents{unbuilt: slices.Concat(f.files, f.externalTests, f.unbuilt)}
		}
		m.folders[f.path] = f
		if f.isImporter {
			m.importers = append(m.importers, f)
		}
	}
	for _, f := range slices.Concat([]*folder{own}, m.importers) {
		if err := m.planFolder(f); err != nil {
			return nil, err
		}
	}
	return m, nil
}

// planFolder adds the units of a package, of its own tests, and of its external ones.
func (m *program) planFolder(f *folder) error {
	if _, err := m.unitOf(f, nil); err != nil {
		return err
	}
	var tested *folder
	if slices.ContainsFunc(f.files, (*source).isTest) {
		tested = f
	}
	if _, err := m.unitOf(f, tested); err != nil || len(f.externalTests) == 0 {
		return err
	}
	if !f.externalTestsNeedOwn() {
		tested = nil // This saves another version of each package that they import, and that depends on f.
	}
	_, err := m.addUnit(f, f.path+"_test", f.externalTests, tested)
	return err
}

// testsNeedAnotherBuild reports whether a package's code is all for other builds, and its tests use
// that code without saying which builds they're for. They can then only be built along with it.
func (f *folder) testsNeedAnotherBuild() bool {
	isNotCode := func(file *source) bool { return file.isTest() || file.isIgnored() }
	code := slices.DeleteFunc(slices.Clone(f.unbuilt), isNotCode)
	if len(f.released()) > 0 || len(code) == 0 {
		return false
	}
	declared, _, _ := declarationsIn(code)
	declared = slices.DeleteFunc(declared, func(name string) bool { return name == "_" || name == "init" })
	usesCode := func(test *source) bool {
		isUsed := func(node ast.Node) bool {
			id, ok := node.(*ast.Ident)
			return ok && id != test.syntax.Name && slices.Contains(declared, id.Name)
		}
		return slices.ContainsFunc(slices.Collect(ast.Preorder(test.syntax)), isUsed)
	}
	importsCode := func(test *source) bool { return test.imports(f.path) }
	return slices.ContainsFunc(f.files, usesCode) || slices.ContainsFunc(f.externalTests, importsCode)
}

// declarationsIn lists the names at the top level of files that haven't been checked, those among
// them that are new types, and the types that are given methods.
func declarationsIn(files []*source) (declared, newTypes, receivers []string) {
	for _, file := range files {
		ast.Inspect(file.syntax, func(node ast.Node) bool {
			switch node := node.(type) {
			case *ast.FuncDecl:
				if node.Recv == nil {
					declared = append(declared, node.Name.Name)
				} else {
					receivers = append(receivers, receiverName(node.Recv))
				}
			case *ast.ValueSpec:
				for _, name := range node.Names {
					declared = append(declared, name.Name)
				}
			case *ast.TypeSpec:
				if declared = append(declared, node.Name.Name); !node.Assign.IsValid() {
					newTypes = append(newTypes, node.Name.Name)
				}
			default:
				return true
			}
			return false
		})
	}
	return declared, newTypes, receivers
}

// externalTestsNeedOwn reports whether they could tell the package with its own tests from the one
// without: by a name that those tests export, or a method that they add to a released type.
func (c contents) externalTestsNeedOwn() bool {
	var used []string
	for _, file := range c.externalTests {
		used = append(used, identifiersIn(file.Source)...)
	}
	isReleased := func(file *source) bool { return !file.isTest() }
	declared, testTypes, receivers := declarationsIn(slices.DeleteFunc(slices.Clone(c.files), isReleased))
	return len(c.released()) == 0 ||
		slices.ContainsFunc(declared, func(name string) bool { return token.IsExported(name) && slices.Contains(used, name) }) ||
		slices.ContainsFunc(receivers, func(name string) bool { return !slices.Contains(testTypes, name) })
}

// receiverName returns the name of a receiver's type, which hasn't been checked yet.
func receiverName(receiver *ast.FieldList) string {
	for _, field := range receiver.List {
		for node := range ast.Preorder(field.Type) {
			if id, ok := node.(*ast.Ident); ok {
				return id.Name
			}
		}
	}
	return ""
}

// unitOf returns a package as it's compiled for the tests of another, or for no tests.
func (m *program) unitOf(f, tested *folder) (*unit, error) {
	if !m.dependsOn(f, tested) {
		tested = nil
	}
	key := [2]*folder{f, tested}
	if u, isKnown := m.planned[key]; u != nil {
		return u, nil
	} else if isKnown {
		return nil, importerError{f.path, errors.New("import cycle not allowed")}
	}
	files := f.released()
	if f == tested {
		files = f.files
	}
	m.planned[key] = nil
	u, err := m.addUnit(f, f.path, files, tested)
	m.planned[key] = u
	return u, err
}

func (m *program) addUnit(f *folder, path string, files []*source, tested *folder) (*unit, error) {
	paths, err := importsOf(files)
	if err != nil {
		return nil, importerError{path, err}
	}
	u := &unit{folder: f, path: path, sources: files, imports: map[string]*unit{}}
	for _, path := range paths {
		u.imports[path] = nil
		if other := m.folders[path]; m.dependsOn(other, m.own) || m.dependsOn(other, tested) {
			if u.imports[path], err = m.unitOf(other, tested); err != nil {
				return nil, err
			}
		}
	}
	m.units, f.units = append(m.units, u), append(f.units, u)
	return u, nil
}

// dependsOn reports whether f is the target, or brings it into this build. Either may be nil.
func (m *program) dependsOn(f, target *folder) bool {
	if f == nil || target == nil || f == target {
		return f != nil && f == target
	}
	key := [2]*folder{f, target}
	if _, isKnown := m.dependence[key]; !isKnown {
		m.dependence[key] = false
		for _, file := range f.released() {
			for _, spec := range file.syntax.Imports {
				if m.dependsOn(m.folders[importPath(spec)], target) {
					m.dependence[key] = true
				}
			}
		}
	}
	return m.dependence[key]
}

// checkUnit type-checks a unit whose imports have been checked.
func (m *program) checkUnit(u *unit, config types.Config, info *types.Info) (err error) {
	exports := config.Importer
	config.Importer = importerFunc(func(path string) (*types.Package, error) {
		if source := u.imports[path]; source != nil {
			return source.types, nil
		}
		return exports.Import(path)
	})
	name := u.path
	if name == m.own.path {
		name = ownPath
	}
	u.compilation, err = compile(config, name, m.fset, u.sources, info)
	return err
}

type importerFunc func(path string) (*types.Package, error)

func (f importerFunc) Import(path string) (*types.Package, error) { return f(path) }

// loadImporters type-checks the importers against the package, and keeps the facts.
func (v *version) loadImporters(module *Module) (*program, error) {
	m, err := planProgram(v.fset, v.contents, module)
	if err != nil {
		return nil, err
	}
	for _, u := range m.units {
		if err := m.checkUnit(u, v.config, newInfo()); err != nil {
			return nil, importerError{u.path, err}
		}
	}
	return m, nil
}

// recheckImporters type-checks the importers against a new version of the package.
func (v *version) recheckImporters(module *Module) error {
	m, err := planProgram(v.fset, v.contents, module)
	for i := 0; err == nil && i < len(m.units); i++ {
		err = m.checkUnit(m.units[i], v.config, &types.Info{})
	}
	return err
}
