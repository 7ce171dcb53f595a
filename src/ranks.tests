// Works out the ranks of a plain matrix in exact integers, for the tests of confounds. It has a
// column for each of some levels, and a row for each two alternatives that share a question.

import big { Integer }
import ./rules { Question }
import ./study { Feature, Setting }

pub fn differences(questions: [Question], columns: [Setting]) -> List<List<Int>> {
  var rows = List<List<Int>>()
  for question in questions {
    for at, first in question {
      for second in question[..at] {
        rows.push(columns.map(column => {
          Int(first[column.feature] == column.level) - Int(second[column.feature] == column.level)
        }))
      }
    }
  }

  rows
}

// This is Bareiss's elimination. Its divisions are exact, and keep the numbers small.
pub fn rank_of(matrix: [List<Int>]) -> Int {
  var rows = matrix.map(row => row.map(n => Integer.from_int(n))), rank = 0
  var last_pivot = Integer.from_int(1)
  while rows.pop() is some(pivot) {
    column = pivot.find_where(n => not n.is_zero()) else continue
    rank += 1
    rows = rows.map(row => {
      List.filled_by(row.size, at => {
        cross = row[at].mul(pivot[column]).sub(pivot[at].mul(row[column]))
        division = cross.div_rem_truncated(last_pivot) else panic("a pivot isn't 0")
        expect division.remainder.is_zero()
        division.quotient
      })
    })

    last_pivot = pivot[column]
  }

  rank
}

pub fn settings_of(features: [Feature]) -> List<Setting> {
  var settings = List<Setting>()
  for feature, each_feature in features {
    for level in 0..each_feature.levels.size { settings.push(Setting { feature, level }) }
  }

  settings
}

// How many independent ways there are to change the levels' worths that no answer would reveal.
pub fn blind_spot_count(features: [Feature], questions: [Question]) -> Int {
  features.sum(feature => feature.levels.size - 1)
    - rank_of(differences(questions, settings_of(features)))
}
