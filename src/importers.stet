// Works out which of a module's packages depend on one of them.
import ./golang { Dependencies }

// `below` is the package's folder, from the top of the module, and `path` is what imports it.
pub data Listing { below: Text, path: Text, dependencies: Dependencies }

// Whether every package that passes on one of these to its own importers is among them.
spec fn is_closed(paths: Set<Text>, packages: [Listing]) -> Bool {
  every package in packages {
    every path in package.dependencies.passed_on {
      if paths.has(path) { paths.has(package.path) }
    }
  }
}

fn passes_on_any(package: Listing, paths: Set<Text>) -> Bool {
  package.dependencies.passed_on.any(path => paths.has(path))
}

// Adds the paths of the packages that bring one of the targets into any program that imports them.
pub fn with_dependents(targets: Set<Text>, packages: [Listing]) -> Set<Text> {
  claim every path in targets { result.has(path) }
  claim is_closed(result, packages)

  var found = copy targets, waiting = copy packages
  loop {
    invariant every path in targets { found.has(path) }
    invariant every package in packages { found.has(package.path) or waiting.has(package) }
    decreases waiting.size

    next = waiting.filter(package => passes_on_any(package, found))
    rest = waiting.filter(package => not passes_on_any(package, found))
    if rest.size == waiting.size { return found }
    found.extend(next.map(package => package.path))
    waiting = rest
  }
}

// Returns the paths of the packages that depend on `target`, directly, through others or only in
// their tests.
pub fn importers_of(target: Text, packages: [Listing]) -> Set<Text> {
  claim every package in packages {
    every path in package.dependencies.passed_on + package.dependencies.private {
      if with_dependents(Set.of([target]), packages).has(path) { result.has(package.path) }
    }
  }

  dependents = with_dependents(Set.of([target]), packages)
  var found = Set<Text>()
  for package in packages {
    imports = package.dependencies.passed_on + package.dependencies.private
    if imports.any(path => dependents.has(path)) { found.add(package.path) }
  }

  found
}

// Whether each of these packages passes on the next, and the last one passes on `target`.
spec fn leads_to(chain: [Listing], target: Text) -> Bool {
  chain.size == 0
    or chain[0].dependencies.passed_on.has(start_of(chain[1..], target))
      and leads_to(chain[1..], target)
}

spec fn start_of(chain: [Listing], target: Text) -> Text {
  if chain.size == 0 { target } else { chain[0].path }
}

proof fn chain_is_inside(paths: Set<Text>, packages: [Listing], chain: [Listing], target: Text) {
  require is_closed(paths, packages) and paths.has(target)
  require leads_to(chain, target) and every link in chain { packages.has(link) }
  claim paths.has(start_of(chain, target))

  if chain.size > 0 { chain_is_inside(paths, packages, chain[1..], target) }
}

// No importer is missed, however many packages lie between it and the target.
pub proof fn none_is_missed(
  packages: [Listing],
  importer: Listing,
  chain: [Listing],
  target: Text,
) {
  require packages.has(importer) and every link in chain { packages.has(link) }
  require leads_to(chain, target)
  require importer.dependencies.passed_on.has(start_of(chain, target))
    or importer.dependencies.private.has(start_of(chain, target))
  claim if with_dependents(Set.of([target]), packages) returns _ {
    importers_of(target, packages).has(importer.path)
  }

  chain_is_inside(with_dependents(Set.of([target]), packages), packages, chain, target)
}
