import ./helpers { control, day, january, portion, run_of }
import ./quantities { Reading }

fn reading(iron: Reading) -> Run { run_of([control(10), portion(1, iron), control(10)]) }

fn sign_first(edit register: Register, tested: Run, number: Int) -> Bool {
  register.sign(certificate.all(tested)[0], tested, number, Signature { name: "Ada", date: day() })
}

test "a certificate is signed once" {
  var register = Register {}
  expect sign_first(edit register, reading(2), 1)
  expect not sign_first(edit register, reading(2), 2)
  expect register.is_in_force(register.signed[0], reading(2))
}

test "a certificate is void while the run says something else" {
  var register = Register {}
  expect sign_first(edit register, reading(2), 1)
  expect not register.is_in_force(register.signed[0], reading(3))
  expect not register.is_in_force(register.signed[0], run_of([
    control(8), portion(1, 2), control(10),
  ]))
  expect not register.is_in_force(register.signed[0], run_of([]))
}

test "a certificate that has been replaced stays void" {
  var register = Register {}
  expect sign_first(edit register, reading(2), 1)
  expect sign_first(edit register, reading(3), 2)
  expect register.signed.map(it => it.replaces) == [[], [1]]
  expect register.signed.all(it => not register.is_in_force(it, reading(2)))
  expect sign_first(edit register, reading(2), 3) and register.signed[2].replaces == [2]
  expect register.signed.map(it => register.is_in_force(it, reading(2))) == [false, false, true]
}

test "a draft can't be signed after the run has changed under it" {
  var register = Register {}
  draft = certificate.all(reading(2))[0]
  expect not register.sign(draft, reading(3), 1, Signature { name: "Ada", date: day() })
}

test "a draft can't be signed before its last day" {
  var register = Register {}
  tested = Run { ..reading(2), date: january(9) }
  expect not sign_first(edit register, tested, 1)
  expect register.sign(certificate.all(tested)[0], tested, 1, Signature {
    name: "Ada",
    date: january(9),
  })
}

type Which = first | second
type Code = a | b | c
type Step = sign(Which) | rename(Which, Code) | correct(Which)
type Steps = List<Step> where it.size <= 16

// What the customers were sent, in order.
data Sent { which: Which, code: Text, replaces: List<Int> }

test "whatever is renamed or corrected, a replaced certificate is named, and stays void" (
  steps: Steps,
) {
  var tested = run_of([control(10), portion(1, 2), portion(2, 4), control(10)])
  var register = Register {}, sent = List<Sent>()
  for step in [Step.sign(:first), :sign(:second)] + steps {
    match step {
      :rename(which, code) => if tested.samples.all(it => it.code != code.name) {
        tested.samples[Int(which)].code = code.name
      }
      :correct(which) => {
        edit readings = tested.vials[Int(which) + 1].readings
        readings.iron = if readings.iron == 2 { 4 } else { 2 }
      }
      :sign(which) => {
        draft = certificate.all(tested)[Int(which)]
        if register.sign(draft, tested, sent.size, Signature { name: "Ada", date: day() }) {
          latest = [
            sent.find_last_where(it => it.which == which),
            sent.find_last_where(it => it.code == draft.sample_code),
          ]
          replaces = List.filled_by(sent.size, i => Int(i)).filter(i => latest.any(it => it == i))
          sent.push(Sent { which, code: draft.sample_code, replaces })
        }

        expect register.signed.count(
          it => it.certificate == draft and register.is_in_force(it, tested)
        ) == 1
      }
    }

    expect register.signed.map(it => it.replaces) == sent.map(it => it.replaces)
    for signed in register.signed {
      is_named = sent.any(it => it.replaces.has(signed.number))
      expect register.is_in_force(signed, tested)
        == (not is_named and certificate.all(tested).has(signed.certificate))
    }
  }
}
