// Locking, merging and rejecting corrections.
import server/scenarios
import ./office {
  Office, adding, lock, merge, parts_of, propose_correction, refusal, reject, road, with_office,
}

with scenarios

test "a pending part can't be decided alone, whoever holds its lock" {
  with_office(Office { sam, ed, eve, .. } => {
    only = parts_of(sam, propose_correction(sam, [adding("0-0", road("A"))]))[0]
    if each(true, false) { expect lock(ed, "0-0").status() == 200 }
    for editor in [ed, eve] {
      expect refusal(merge(editor, only)) == "409 part_of_correction"
      expect refusal(reject(editor, only)) == "409 part_of_correction"
    }
  })
}
