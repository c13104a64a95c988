// The Go side of golang.stet. It only converts between Stet's types and those of refactor.
package main

import "transposer/src/refactor"

type Package struct{ loaded *refactor.Package }

func Imports(files []File) ([]string, error) {
	paths, err := refactor.Imports(each(files, fileIn))
	return paths, invalid(err)
}

func PackageLoad(files []File, surroundings Surroundings) (*Package, error) {
	exports := map[string][]byte{}
	for _, export := range surroundings.Exports {
		exports[export.Path] = export.Archive
	}
	version := ""
	if surroundings.GoVersion != nil {
		version = "go" + *surroundings.GoVersion
	}
	loaded, err := refactor.Load(each(files, fileIn), exports, version)
	return &Package{loaded}, invalid(err)
}

func (p *Package) Name() string { return p.loaded.Name() }

func invalid(err error) error {
	if err == nil {
		return nil
	}
	return Invalid{Message: err.Error()}
}

func fileIn(file File) refactor.File { return refactor.File(file) }

func each[From, To any](items []From, convert func(From) To) []To {
	converted := make([]To, len(items))
	for i, item := range items {
		converted[i] = convert(item)
	}
	return converted
}
