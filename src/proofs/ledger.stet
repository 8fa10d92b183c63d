part of ledger

proof fn same_edits_included(a: [List<Edit>], b: [List<Edit>], cut: [Size]) {
  require agree(a, b), cut.size == a.size
  require every author in 0..cut.size { cut[author] <= min(a[author].size, b[author].size) }
  decreases a.size
  claim included(a, cut) == included(b, cut)

  if a.size > 0 {
    last = a.size - 1
    same_edits_included(a[..last], b[..last], cut[..last])
    prove a[last][..cut[last]] == b[last][..cut[last]]
  }
}

proof fn included_from_some_log(logs: [List<Edit>], cut: [Size], change: Edit) {
  require cut.size == logs.size
  decreases logs.size
  claim included(logs, cut).has(change) == any author in 0..logs.size {
    logs[author][..min(cut[author], logs[author].size)].has(change)
  }

  if logs.size > 0 {
    included_from_some_log(logs[..logs.size - 1], cut[..cut.size - 1], change)
  }
}
