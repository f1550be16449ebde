import ./helpers { control, day, january, portion, run_of }
import ./quantities { Reading }

fn reading(iron: Reading) -> Run { run_of([control(10), portion(1, iron), control(10)]) }

fn sign_first(edit register: Register, tested: Run, number: Int) -> Bool {
  register.sign(certificate.all(tested)[0], tested, number, Signature { name: "Ada", date: day() })
}

test "a certificate is signed once" {
  var register = Register {}
  expect sign_first(edit register, reading(2), 1)
  expect not sign_first(edit register, reading(2), 2)
  expect register.is_in_force(register.signed[0], reading(2))
}

test "a certificate is void while the run says something else" {
  var register = Register {}
  expect sign_first(edit register, reading(2), 1)
  expect not register.is_in_force(register.signed[0], reading(3))
  expect not register.is_in_force(register.signed[0], run_of([
    control(8), portion(1, 2), control(10),
  ]))
  expect not register.is_in_force(register.signed[0], run_of([]))
}

test "a certificate that has been replaced stays void" {
  var register = Register {}
  expect sign_first(edit register, reading(2), 1)
  expect sign_first(edit register, reading(3), 2)
  expect register.signed.map(it => it.replaces) == [none, some(1)]
  expect register.signed.all(it => not register.is_in_force(it, reading(2)))
  expect sign_first(edit register, reading(2), 3) and register.signed[2].replaces == 2
  expect register.signed.map(it => register.is_in_force(it, reading(2))) == [false, false, true]
}

test "a draft can't be signed after the run has changed under it" {
  var register = Register {}
  draft = certificate.all(reading(2))[0]
  expect not register.sign(draft, reading(3), 1, Signature { name: "Ada", date: day() })
}

test "a draft can't be signed before its last day" {
  var register = Register {}
  tested = Run { ..reading(2), date: january(9) }
  expect not sign_first(edit register, tested, 1)
  expect register.sign(certificate.all(tested)[0], tested, 1, Signature {
    name: "Ada",
    date: january(9),
  })
}
