part of ledger

proof fn same_edits_included(a: [List<Edit>], b: [List<Edit>], cut: [Size]) {
  require agree(a, b), cut.size == a.size
  require every author in 0..cut.size { cut[author] <= min(a[author].size, b[author].size) }
  decreases a.size
  claim included(a, cut) == included(b, cut)

  if a.size > 0 {
    last = a.size - 1
    same_edits_included(a[..last], b[..last], cut[..last])
  }
}
