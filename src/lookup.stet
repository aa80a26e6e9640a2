// Finds a pearl in a catalog by any spelling of its name.
import error
import ./catalog { Catalog }
import ./record { Record }
import ./scans { Name }

pub fn find_pearl(pearls: Catalog, name: Str) -> (Name, Record) {
  // It's the pearl that was asked for, with its own record, and the exact spelling comes first.
  claim if succeeds {
    pearls.records.get(result.0) == result.1
      and scans.appearance(result.0) == scans.appearance(name)
  }

  claim every known, _ in pearls.records {
    if known == name { succeeds and result.0 == known }
  }

  if Name.of(name) is some(known) and pearls.records.get(known) is some(found) {
    return (known, found)
  }

  // A keyboard may not spell it as the scanner did.
  wanted = scans.appearance(name)
  for known, found in pearls.records {
    if scans.appearance(known) == wanted { return (known, found) }
  }

  fail error.other("the catalog has no pearl named {name}")
}
