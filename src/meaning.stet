// The words in which the package's claims are stated. They're in a caller's terms, of inputs and
// their values. They never run, and mustn't use the code that they judge.

import ./axis { Freedom }
import ./fields { Kind, Value }
import ./question { Change, Question }
import ./rules { Input, Table, gives }

// Whether the question has a value and a suitable freedom for each field, and for nothing else, and
// wants an outcome that some row has.
pub spec fn fits(rules: Table, question: Question) -> Bool {
  covers_fields(rules, question) and any row in rules.rows { row.outcome == question.wanted }
}

pub spec fn covers_fields(rules: Table, question: Question) -> Bool {
  rules.takes(question.input)
    and (every name, _ in question.freedoms { rules.has_field(name) })
    and every domain in rules.domains {
      question.freedoms.get(domain.name) is some(freedom)
        and (domain.kind is not :choices(_) or freedom is :fixed | :any_way(_))
    }
}

// Whether the question lets its input be changed to this one.
pub spec fn is_possible(rules: Table, question: Question, other: Input) -> Bool {
  every domain in rules.domains {
    question.freedoms.get(domain.name) is some(freedom)
      and question.input.get(domain.name) is some(from)
      and other.get(domain.name) is some(to)
      and may_end_at(domain.kind, freedom, from, to)
  }
}

// Whether a change starts from the input's value, and goes to another that the question allows.
pub spec fn is_fair(rules: Table, question: Question, change: Change) -> Bool {
  change.to != change.from
    and question.input.get(change.field) == change.from
    and any domain in rules.domains {
      domain.name == change.field
        and question.freedoms.get(change.field) is some(freedom)
        and may_end_at(domain.kind, freedom, change.from, change.to)
    }
}

pub spec fn may_end_at(kind: Kind, freedom: Freedom, from: Value, to: Value) -> Bool {
  kind.has(from) and kind.has(to) and match freedom {
    :fixed => to == from
    :any_way(_) => true
    :only_up(_) => kind.place(to) >= kind.place(from)
    :only_down(_) => kind.place(to) <= kind.place(from)
  }
}
