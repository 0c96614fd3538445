// Gathers a file's lines into its parts, which are its records and, if it's in blocks, their leads.
import io
import ./counts { Tally }
import ./file_ends { FileEnds }
import ./file_schema { FileSchema, Lead }
import ./records { DataError, Gatherer, Record }
import ./schema { Schema }

pub type Part = lead(Record, has_records: Bool) | record(Record)

pub fn Part.lines(self) -> read Record {
  match self {
    :lead(record, _) | :record(record) => record
  }
}

pub fn Part.schema_in(self, file: FileSchema) -> read Schema {
  from file

  match self {
    :lead(_, _) => (file.lead else panic("only a file in blocks has leads")).schema
    :record(_) => file.record
  }
}

// A file without leads never leaves the first position.
type Position =
  | between_blocks
  | in_block(Tally)
  | after_blank_lead(DataError)  // the refusal of its count, which only stands if text follows

type Parts { gatherer: Gatherer, position: Position = :between_blocks }
  claim if @position is :in_block(tally) { tally.due() > 0 }

// How many records the latest lead still calls for.
spec fn Parts.due(self) -> Int {
  if @position is :in_block(tally) { tally.due() } else { 0 }
}

// Whether a step keeps to the leads' counts. A lead only comes once the block before it is whole,
// and a record only while one is due, so each record is in the block of the latest lead.
spec fn keeps_count(before: Parts, part: Part?, after: Parts, schema: FileSchema) -> Bool {
  lead = schema.lead else return part is none | some(:record(_))
  match part {
    some(:lead(lines, has_records)) => before.due() == 0
      and lead.counter.count_in(lead.schema, lines) == after.due()
      and has_records == (after.due() > 0)
    some(:record(_)) => before.due() > 0 and after.due() == before.due() - 1
    none => after.due() == before.due()
  }
}

// The file's first `header_lines` lines aren't part of anything.
fn Parts.new(header_lines: Size) -> Parts { Parts { gatherer: Gatherer(header_lines) } }

fn Parts.start_block(edit self, lead: Lead, take lines: Record) -> Part? fails DataError {
  tally = Tally(lead.counter, lead.schema, lines) catch e {
    if not lines.is_blank() { fail e }
    @position = :after_blank_lead(e)
    return none
  }

  has_records = not tally.is_full()
  if has_records { @position = :in_block(tally) }
  :lead(lines, has_records)
}

fn Parts.count_record(edit self, take record: Record) -> Part {
  :in_block(tally) = edit @position else panic("a record is only gathered in a block")
  tally.add_record()
  if tally.is_full() { @position = :between_blocks }
  :record(record)
}

// Returns the part that this line completes, if it does.
inline fn Parts.add(edit self, schema: FileSchema, take line: List<u8>) -> Part? fails DataError {
  claim if succeeds { keeps_count(old self, result, self, schema) }

  record = schema.record.layout
  lead = schema.lead else return :record(try @gatherer.add(record, line))
  match @position {
    :after_blank_lead(refusal) => if line.trim().is_empty() { none } else { fail refusal }
    :between_blocks => @start_block(lead, try @gatherer.add(lead.schema.layout, line))
    :in_block(_) => @count_record(try @gatherer.add(record, line))
  }
}

fn unfinished(tally: Tally) -> DataError {
  DataError { line: tally.line, message: "the file ends after {tally.progress()} in this block" }
}

// Ends the input, and returns the last part if it only lacks lines that hold no values.
fn Parts.flush(edit self, schema: FileSchema) -> Part? fails DataError {
  claim if succeeds { keeps_count(old self, result, self, schema) }

  gatherer = replace(edit @gatherer, Gatherer(0))
  record = schema.record.layout
  lead = schema.lead else return :record(try gatherer.finish(record))
  match @position {
    :after_blank_lead(_) => none
    :between_blocks => @start_block(lead, try gatherer.finish(lead.schema.layout, "lead"))
    :in_block(tally) => {
      last = gatherer.finish(record) catch _ { fail unfinished(tally) }
      @count_record(try last)
    }
  }
}

// Makes sure that the last block is whole. It comes after `flush`, whose part is still printed.
fn Parts.finish(self) fails DataError {
  claim succeeds == (@due() == 0)

  if @position is :in_block(tally) { fail unfinished(tally) }
}

// The input of read and check.
pub type PartReader {
  input: io.Reader,
  parts: Parts,
  pub readonly ends: FileEnds = FileEnds {},
  is_flushed: Bool = false,
}

pub fn PartReader.new(take input: io.Reader, header_lines: Size) -> PartReader {
  PartReader { input, parts: Parts(header_lines) }
}

// Returns none once the file has ended, and fails if that was too soon. This and `Parts.add` are
// inline, since their calls would slow a file of short lines by a few percent.
pub inline fn PartReader.next(edit self, schema: FileSchema) -> Part? {
  if not @is_flushed {
    while @ends.read_line(edit @input) is some(line) {
      if @parts.add(schema, line) is some(part) { return part }
    }

    @is_flushed = true
    if @parts.flush(schema) is some(part) { return part }
  }

  @parts.finish()
  none
}
