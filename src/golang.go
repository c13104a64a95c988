// The Go side of golang.stet. It only converts between Stet's types and those of refactor.
package main

import "transposer/src/refactor"

type Package struct{ loaded *refactor.Package }

func PackageLoad(files []File) (*Package, error) {
	loaded, err := refactor.Load(each(files, fileIn))
	if err != nil {
		return nil, Invalid{Message: err.Error()}
	}
	return &Package{loaded}, nil
}

func (p *Package) Name() string { return p.loaded.Name() }

func fileIn(file File) refactor.File { return refactor.File(file) }

func each[From, To any](items []From, convert func(From) To) []To {
	converted := make([]To, len(items))
	for i, item := range items {
		converted[i] = convert(item)
	}
	return converted
}
