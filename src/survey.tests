import ./fixtures

const a_switch = "func name(d disruption) \{ switch d.(type) \{ case diversion: } }"

fn members_with(code: Str) -> List<Text> {
  fixtures.load(fixtures.files_with("{a_switch}\n{code}")).survey().families[0].members
}

test "a pointer is in the grid however it gets into the interface" {
  way = each(
    `var d disruption = p`,
    `func f() (d disruption) { d = p; return }`,
    `func f(d disruption) { n, d := 1, p; println(n, d) }`,
    `func f() disruption { return p }`,
    `func two() (int, *delay); func f() (int, disruption) { return two() }`,
    `func f(m map[int]*delay) (d disruption, ok bool) { d, ok = m[0]; return }`,
    `func f() { name(p) }`,
    `func all(n int, ds ...disruption) { all(0, nil, p) }`,
    `var d = disruption(p)`,
    `var ds = append([]disruption{}, p)`,
    `var ds = [...]disruption{3: p}`,
    `var m = map[disruption]int{p: 1}`,
    `var m = map[int]disruption{1: p}`,
    `func f(m map[disruption]int) { m[p]++ }`,
    `type box struct{ n int; d disruption }; var b = box{1, p}`,
    `type box struct{ d disruption }; var b = []*box{{d: p}}`,
    `func f(c chan disruption) { c <- p }`,
    `func f(ps []*delay) (d disruption) { for _, d = range ps {}; return }`,
    `func f(d disruption) { _ = d.(*delay) }`,
    `type sub interface{ disruption }; var s sub = p`,
    `var x any = p; var d = x.(disruption)`,
    `func f[T disruption](t T) { name(t) }; func g() { f(p) }`,
    `func f[T any](t T) any { return &t }; var d = f(delay{}).(disruption)`,
    `func f[F ~func(disruption)](g F) { g(p) }`,
  )
  expect members_with("var p = &delay\{}\n{way}").has("*delay")
}

test "a pointer that stays out of the interface isn't in the grid" {
  use = each(
    `func (d *delay) extend() { d.minutes++; name(*d) }`,
    `func decode(any); func f(d delay) { decode(&d) }`,
    `var _ disruption = (*delay)(nil)`,
  )
  expect members_with(use) == ["delay", "diversion"]
}

test "a type is listed in each form that's used" {
  expect members_with(`var d disruption = &delay{}`) == ["*delay", "diversion"]
  expect members_with(`var ds = []disruption{&delay{}, delay{}}`)
    == ["delay", "*delay", "diversion"]
}

test "a base that's only embedded isn't listed" {
  code = `type base struct{}; func (base) isDisruption() {}; type strike struct{ base }`
  expect members_with(code) == ["delay", "diversion", "strike"]
  expect members_with("{code}; var d disruption = base\{}").has("base")
}
