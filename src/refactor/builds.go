package refactor

import (
	"go/build"
	"go/types"
	"maps"
	"slices"
	"strings"
)

// The survey is of one build: this platform's, with the tests. A move has to be right in all the
// others too. Each costs a type check for every trial, so past these limits the switches stay.
const (
	maxTags   = 8
	maxBuilds = 64
)

var operatingSystems = strings.Fields(
	"aix android darwin dragonfly freebsd hurd illumos ios js linux netbsd openbsd plan9 solaris wasip1 windows zos")

var architectures = strings.Fields(
	"386 amd64 arm arm64 loong64 mips mips64 mips64le mipsle ppc64 ppc64le riscv64 s390x wasm")

// An otherBuild is another choice of the package's files. We only have the imports as this platform
// builds them, so it may have errors that Go wouldn't find. A move mustn't add to those.
type otherBuild struct {
	files      []*source
	errorCount int
	initRanks  []int
}

type checkedBuild struct {
	*compilation
	errors []types.Error
}

func (v *version) checkBuild(files []*source, info *types.Info) checkedBuild {
	checked, config := checkedBuild{}, v.config
	config.Error = func(err error) { checked.errors = append(checked.errors, err.(types.Error)) }
	checked.compilation, _ = compile(config, ownPath, v.fset, files, info)
	return checked
}

// compareBuilds keeps each switch in place whose facts aren't the same in every build, and returns
// the builds that a move has to be checked in.
func (v *version) compareBuilds(families []*Family) (others []otherBuild) {
	if len(families) == 0 {
		return nil
	}
	choices, isComplete := v.fileChoices()
	if !isComplete {
		for _, family := range families {
			family.Barriers = append(family.Barriers, v.finding("many_builds", v.types.Name(), v.files[0].syntax.Package))
		}
		return nil
	}
	here := rememberSharing(v.info)
	for _, files := range choices {
		other := v.checkBuild(files, newInfo())
		if slices.ContainsFunc(other.errors, v.isMissingDeclaration) {
			continue // Go can't build it either.
		}
		others = append(others, otherBuild{files, len(other.errors), ranks(other.info.InitOrder)})
		there := rememberSharing(other.info)
		for _, family := range families {
			family.addMemberSelectors(other.types)
			for _, s := range family.Switches {
				if len(s.Obstacles) == 0 && !s.IsElsewhere() {
					s.Obstacles = v.differences(s, other, here(s.decl), there(s.decl))
				}
			}
		}
	}
	return others
}

func (v *version) isMissingDeclaration(err types.Error) bool {
	name, isUndefined := strings.CutPrefix(err.Msg, "undefined: ")
	return isUndefined && v.types.Scope().Lookup(name) != nil
}

// differences finds a case that matches other members in another build, or a variable that would be
// passed to the methods and has another type there.
func (v *version) differences(s *Switch, other checkedBuild, sharingHere, sharingThere sharing) []Finding {
	isCompared := map[*types.Var]bool{}
	for _, body := range s.bodies {
		for _, expr := range body.List {
			here, there := v.info.TypeOf(expr), other.info.TypeOf(expr)
			differs := func(member types.Type) bool {
				twin := counterpart(other.types, member)
				return twin != nil && matches(twin, there) != matches(member, here)
			}
			if there == nil || there.Underlying() == types.Typ[types.Invalid] || slices.ContainsFunc(s.family.members, differs) {
				return []Finding{v.finding("varying_case", v.show(here), expr.Pos())}
			}
		}
		for _, here := range body.captured {
			if isCompared[here] {
				continue
			}
			isCompared[here] = true
			pos := body.firstUses[here]
			_, object := other.types.Scope().Innermost(pos).LookupParent(here.Name(), pos)
			there, _ := object.(*types.Var)

			// Whether a copy will do is decided once, for all builds. It also depends on the type's
			// methods, since one with a pointer receiver takes the variable's address.
			if there == nil || !maps.Equal(layoutOf(here.Type()), layoutOf(there.Type())) ||
				sharingHere.aliased[here] != sharingThere.aliased[there] ||
				!slices.Equal(sharingHere.writes[here], sharingThere.writes[there]) {
				return []Finding{v.finding("varying_type", here.Name(), pos)}
			}
		}
	}
	return nil
}

// layoutOf says what each type stands for that would be copied along with a value of type t.
func layoutOf(t types.Type) map[string]string {
	layout := map[string]string{}
	for queue := []types.Type{t}; len(queue) > 0; queue = queue[1:] {
		name, underlying := queue[0].String(), queue[0].Underlying()
		if _, isKnown := layout[name]; isKnown {
			continue
		}
		layout[name] = underlying.String()
		queue = append(queue, types.Unalias(queue[0]))
		switch underlying.(type) {
		case *types.Struct, *types.Array:
			for part := range partsOf(underlying) {
				queue = append(queue, part)
			}
		}
	}
	return layout
}

// fileChoices lists the other sets of files that a platform and some tags can pick, with the tests
// and without.
func (v *version) fileChoices() (choices [][]*source, isComplete bool) {
	all := slices.Concat(v.files, v.contents.ownUnbuilt())
	slices.SortFunc(all, func(a, b *source) int { return int(a.syntax.FileStart - b.syntax.FileStart) })
	var optional []*source
	var tags []string
	for _, file := range all {
		if file.isConstrained() {
			optional, tags = append(optional, file), append(tags, file.tags()...)
		}
	}
	if tags = distinct(tags); len(tags) > maxTags {
		return nil, false
	}
	for _, platform := range platformsWith(tags) {
		isLeftOut := map[*source]bool{}
		for _, file := range optional {
			isBuilt, _ := builds(platform, file.File) // parse has checked its constraints.
			isLeftOut[file] = !isBuilt
		}
		tested := slices.DeleteFunc(slices.Clone(all), func(file *source) bool { return isLeftOut[file] })
		for _, files := range [][]*source{tested, slices.DeleteFunc(slices.Clone(tested), (*source).isTest)} {
			isSame := func(other []*source) bool { return slices.Equal(files, other) }
			if !isSame(v.files) && !slices.ContainsFunc(choices, isSame) {
				choices = append(choices, files)
			}
		}
		if len(choices) >= maxBuilds {
			return nil, false
		}
	}
	return choices, true
}

// platformsWith lists every platform, with every choice among the tags.
func platformsWith(tags []string) []build.Context {
	var platforms []build.Context
	for _, system := range operatingSystems {
		for _, architecture := range architectures {
			platforms = append(platforms, build.Context{GOOS: system, GOARCH: architecture})
		}
	}
	for _, tag := range tags {
		for _, platform := range platforms {
			platform.BuildTags = append([]string{tag}, platform.BuildTags...)
			platforms = append(platforms, platform)
		}
	}
	return platforms
}

// tags lists the words in a file's constraints that the platform doesn't settle. By custom, no build
// has the tag "ignore".
func (s *source) tags() []string {
	var words []string
	for _, line := range s.constraints() {
		_, expression, _ := strings.Cut(line, "build")
		words = append(words, strings.FieldsFunc(expression, func(c rune) bool { return strings.ContainsRune(" \t!&|(),", c) })...)
	}
	return slices.DeleteFunc(words, func(word string) bool {
		return word == "ignore" || word == "unix" || slices.Contains(operatingSystems, word) || slices.Contains(architectures, word)
	})
}
