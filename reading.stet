// Reads a text into definitions of its own, and judges its checks there. No schema is touched, so a
// check can't lean on what the receiver holds, and a refusal has nothing to undo.
import ./body
import ./definitions { Definitions }
import ./fingerprint { Fingerprint }
import ./parsing { Parser, Statement }
import ./refresh { Refresher }
import ./refusal { Fault, Refusal }

pub type Contents { pub readonly definitions: Definitions, pub readonly checks: List<Check> }
  claim @definitions.is_sound()

pub data Check { line: Int, name: Text, stated: Fingerprint }

pub fn accept(text: Str) -> Contents fails Refusal {
  claim if succeeds { not parsing.has_stray_return(text) }
  claim if succeeds {
    every check in result.checks { is_met(result.definitions, check) }
  }

  Contents { definitions, checks } = take collect(text)
  var all = take definitions, refresher = Refresher.new()
  for check in checks {
    Check { line, name, stated } = check
    found = refresher.fingerprint(edit all, all.id(name)) catch problem {
      fail Refusal { line, fault: :no_fingerprint(name, problem) }
    }

    if found != stated {
      fail Refusal { line, fault: :wrong_fingerprint(name, found) }
    }
  }

  Contents { definitions: all, checks }
}

// Each definition is judged before the next is parsed, so the first fault is the one that's found.
fn collect(text: Str) -> Contents fails Refusal {
  var parser = Parser.new(text), contents = Contents { definitions: Definitions.new(), checks: [] }
  var line = 1, counted = 0
  while parser.next_start() is some(start) {
    line += text.bytes[counted..start].count(byte => byte == '\n')
    counted = start
    contents.add(parser.statement(), line) catch fault { fail Refusal { line, fault } }
  }

  contents
}

fn Contents.add(edit self, statement: Statement, line: Int) fails Fault {
  match statement {
    :check(name, stated) => @checks.push(Check { line, name, stated })
    :definition(name, whole) => {
      if @definitions.defines(name) { fail :defined_twice(name) }
      flat = body.flatten(whole) catch repeated { fail :repeated_field(repeated.name) }
      @definitions.define(name, flat)
    }
  }
}

// Whether the checked type has been hashed in these definitions, and got the stated fingerprint.
pub spec fn is_met(all: Definitions, check: Check) -> Bool {
  all.known(check.name) is some(known) and fingerprint.is_of(check.stated, known)
}
