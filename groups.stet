// Finding the donors in a record's group, without looking at the others.

part of hotdeck

// The donors, split up by one grouping. Each group lists their positions in rising order.
type Groups { fields: List<Size>, donors_by_key: Map<List<KeyPart>, List<Size>> }

// A float can't be a Map's key, so a number goes by its bits. No donor's key has a gap, so a record
// that lacks a grouping field finds no group.
type KeyPart = gap | text(Text) | number(u64)

fn Groups.new(records: [List<Value?>], donors: [Size], fields: [Size]) -> Groups {
  proved require is_rising(donors)
  proved require every donor in donors { donor < records.size and not has_gap(records[donor]) }
  proved require every donor in 0..records.size { has_gap(records[donor]) or donors.has(donor) }
  proved require every record in records {
    every field in fields { field < record.size }
  }

  claim result.fields == fields and result.indexes(records)

  Groups { fields, donors_by_key: donors.group_by(donor => group_key(records[donor], fields)) }
}

fn Groups.donors_for(self, record: [Value?]) -> [Size] {
  claim result == @listed_for(record)

  key = group_key(record, @fields)
  donors = @donors_by_key.get(key) else return []
  donors
}

fn group_key(record: [Value?], fields: [Size]) -> List<KeyPart> {
  claim result == key_of(record, fields)

  fields.map(field => key_part(record[field]))
}

fn key_part(value: Value?) -> KeyPart {
  match value {
    none => :gap
    some(:text(text)) => :text(text)
    // 0 and -0 are equal, though their bits differ.
    some(:number(number)) => :number(if number == 0 { 0 } else { number.bits() })
  }
}
