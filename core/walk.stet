// The one walk over a batch's records, for questions about the cells of a field. It splits the
// records into parts for several cores, reads each part a block at a time, and merges the parts'
// answers.
//
// Converting and checking codes use the same parts and blocks, but have loops of their own. Each
// stops at the first fault and merges nothing. Besides, converting writes as it reads, and codes
// are checked before there's a View to walk.

import parallel
import ./block { Block }
import ./column { Column }
import ./field { Cell }
import ./parts { Parts }
import ./view { View }

// Something to find out about one field, which can be worked out for runs of its cells separately.
// The walk's claim is proved for each type of question.
internal trait Question {
  type Answer: Owned

  field(self) -> Size uses nothing

  // Whether this is the right answer for these cells.
  spec is_answer(self, answer: Self.Answer, cells: [Cell]) -> Bool

  // Returns the answer for no cells.
  start(self) -> Self.Answer uses nothing

  // Each of these extends an answer to the cells that come next.
  note(self, edit answer: Self.Answer, column: Column) uses nothing
  merge(self, edit answer: Self.Answer, next: Self.Answer) uses nothing
}

// Answers all of the questions in one pass, or in none if there aren't any.
internal fn answer_all<Q: Question>(records: View, questions: [Q]) -> List<Q.Answer> {
  proved require every question in questions { question.field() < records.layout.slots.size }
  claim result.size == questions.size and every i, question in questions {
    question.is_answer(result[i], records.column(question.field()))
  }

  claim never panics

  if questions.is_empty() or records.size == 0 {
    return questions.map(question => question.start())
  }

  parts = records.parts()
  var by_part =
    parallel.filled_by(parts.count, part => answer_part(records, parts, part, questions))
  var answers = replace(edit by_part[0], [])
  for part in 1..parts.count {
    invariant are_answers(answers, questions, records, 0, parts.start(part))

    next = by_part[part]
    spec (from, to) = (parts.start(part), parts.start(part + 1))
    prove are_answers(next, questions, records, from, to)
    for i, question in questions {
      invariant answers.size == questions.size and every j, each in questions {
        each.is_answer(answers[j], records.column(each.field())[..if j < i { to } else { from }])
      }

      question.merge(edit answers[i], next[i])
      spec cells = records.column(question.field())
      prove cells[..to] == cells[..from] + cells[from..to]
    }
  }

  answers
}

fn answer_part<Q: Question>(
  records: View,
  parts: Parts,
  part: Int,
  questions: [Q],
) -> List<Q.Answer> {
  proved require parts.are_of(records.layout, records.bytes)
    and parts.record_count == records.size
    and 0 <= part < parts.count
  proved require every question in questions { question.field() < records.layout.slots.size }
  claim are_answers(result, questions, records, parts.start(part), parts.start(part + 1))
  claim never panics

  spec from = parts.start(part)
  var answers = questions.map(question => question.start()), column = Column.new()
  parts.each_block(part, (first, block) => {
    invariant are_answers(answers, questions, records, from, first)

    spec to = first + block.size
    for i, question in questions {
      invariant answers.size == questions.size and every j, each in questions {
        each.is_answer(
          answers[j],
          records.column(each.field())[from..if j < i { to } else { first }],
        )
      }

      read_column(records, question.field(), first, block, edit column)
      question.note(edit answers[i], column)
      spec cells = records.column(question.field())
      prove cells[from..to] == cells[from..first] + column.cells()
    }
  })

  answers
}

// Decodes one field of the block that starts at the record `first`.
fn read_column(records: View, index: Int, first: Int, block: Block, edit column: Column) {
  proved require 0 <= index < records.layout.slots.size
    and 0 <= first
    and first + block.size <= records.size
  proved require block.matches(
    records.bytes,
    first * records.layout.record_size,
    records.layout.record_size,
  )
  proved require block.is_for(records.layout.record_size)
  claim column.cells() == records.column(index)[first..first + block.size]
  claim never panics

  column.decode(block, records.layout.slots[index])
}

// Whether each question has its answer for the records `from..to`.
spec fn are_answers<Q: Question>(
  answers: [Q.Answer],
  questions: [Q],
  records: View,
  from: Int,
  to: Int,
) -> Bool {
  0 <= from <= to <= records.size
    and answers.size == questions.size
    and every i, question in questions {
      question.is_answer(answers[i], records.column(question.field())[from..to])
    }
}
