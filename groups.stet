// Finding the donors in a record's group, without looking at the others.

part of hotdeck

// The donors, split up by one grouping. `members` has a group for each of the keys, in the same
// order, which lists its donors' positions in rising order. With a Map, a guard would be left that
// only claims can prove, and a program that must not panic couldn't call `fill`.
type Groups { fields: List<Size>, keys: Set<List<KeyPart>>, members: List<List<Size>> }
  where members.size == keys.size

// A float can't be a Map's key, so a number goes by its bits. No donor's key has a gap, so a record
// that lacks a grouping field finds no group.
type KeyPart = gap | text(Text) | number(u64)

fn Groups.new(
  records: [List<Value?>],
  donors: [List<Value>?],
  width: Size,
  fields: [Size],
) -> Groups {
  require records.all(record => record.size == width)
  require records.is_empty() or fields.all(field => field < width)
  proved require every at in 0..records.size { is_donor(donors, at, width) != has_gap(records[at]) }
  claim result.fields == fields
  claim result.indexes(records)
  claim records.is_empty() or result.fields.all(field => field < width)
  claim result.members.all(group => group.all(donor => is_donor(donors, donor, width)))

  var keys = Set<List<KeyPart>>(), members = List<List<Size>>()
  for at, record in records {
    invariant members.size == keys.size

    if not is_donor(donors, at, width) { continue }
    key = group_key(record, fields)
    if keys.position(key) is some(group) {
      members[group].push(at)
    } else if keys.put(key) {
      // The key is always new here, but without the test, an importer keeps a guard on the `where`.
      members.push([at])
    }
  }

  Groups { fields, keys, members }
}

// It's inline so that callers see the result is one of the lists that Pool's `where` describes.
inline fn Groups.donors_for(self, record: [Value?]) -> [Size] {
  require @fields.all(field => field < record.size)
  claim result == @listed_for(record)

  key = group_key(record, @fields)
  group = @keys.position(key) else return []
  @members[group]
}

fn Groups.are_together(self, record: [Value?], donor: [Value?]) -> Bool {
  @fields.all(field => record.get(field) == donor.get(field))
}

fn group_key(record: [Value?], fields: [Size]) -> List<KeyPart> {
  require fields.all(field => field < record.size)
  claim result == key_of(record, fields)

  fields.map(field => key_part(record[field]))
}

fn key_part(value: Value?) -> KeyPart {
  match value {
    none => :gap
    some(:text(text)) => :text(text)
    // 0 and -0 are equal, though their bits differ.
    some(:number(number)) => :number(if number == 0 { 0 } else { number.bits() })
  }
}
