// The certificates that have been signed for a run. None is ever changed or removed. One that the
// run no longer bears out is void, and signing again issues a new one that says which it replaces.
import json { Json }
import time
import ./certificate { Certificate }
import ./nutrients { Nutrient }
import ./quantities { as_reading }
import ./results
import ./run { Run }

pub data Signature { name: Text, date: time.Date }

// `sample_id` is none if it was signed before that was recorded.
pub data Signed {
  key number: Int,
  sample_id: Int?,
  replaces: List<Int>,
  signature: Signature,
  certificate: Certificate,
}

pub Signed is Json {
  version = 2
  fn upgrade(take old: SignedV1) -> Signed {
    Signed {
      number: old.number,
      sample_id: none,
      replaces: if old.replaces is some(number) { [number] } else { [] },
      signature: old.signature,
      certificate: old.certificate,
    }
  }
}

// A signed certificate as it was saved when it could only replace one other.
data SignedV1 { key number: Int, replaces: Int?, signature: Signature, certificate: Certificate }
pub SignedV1 is Json

pub data Register { signed: List<Signed> = [] }

fn Register.latest_under(self, sample_code: Str) -> read Signed? {
  @signed.last_where(it => it.certificate.sample_code == sample_code)
}

fn Register.latest_for(self, sample_id: Int) -> read Signed? {
  @signed.last_where(it => it.sample_id == sample_id)
}

// The run, as it now stands, gives one of its samples exactly this certificate.
pub spec fn gives(run: Run, draft: Certificate) -> Bool {
  any sample in run.samples { certificate.for_sample(run, sample) == draft }
}

spec fn is_latest_under_code(signed: [Signed], position: Int) -> Bool {
  0 <= position < signed.size and every later in position + 1..signed.size {
    signed[later].certificate.sample_code != signed[position].certificate.sample_code
  }
}

spec fn is_latest_for_sample(signed: [Signed], position: Int) -> Bool {
  0 <= position < signed.size and every later in position + 1..signed.size {
    signed[later].sample_id is none or signed[later].sample_id != signed[position].sample_id
  }
}

// No later certificate has been signed for the same sample, or under the same code.
spec fn is_latest(signed: [Signed], position: Int) -> Bool {
  is_latest_under_code(signed, position) and is_latest_for_sample(signed, position)
}

// A new certificate has to name the latest for its sample, and the latest under its code.
spec fn has_to_name(new: Signed, signed: [Signed], position: Int) -> Bool {
  (is_latest_for_sample(signed, position) and signed[position].sample_id == new.sample_id)
    or (is_latest_under_code(signed, position)
      and signed[position].certificate.sample_code == new.certificate.sample_code)
}

// Each certificate that has been replaced is named by a later one, and no other is.
pub spec fn names_the_replaced(signed: [Signed]) -> Bool {
  every position, it in signed {
    is_latest(signed, position)
      == every later in position + 1..signed.size { not signed[later].replaces.has(it.number) }
  }
}

// The id of the sample to which the run gives exactly this certificate.
fn sample_behind(draft: Certificate, run: Run) -> Int? {
  claim (result is not none) == gives(run, draft)
  claim if result is some(id) {
    any sample in run.samples {
      sample.id == id and certificate.for_sample(run, sample) == draft
    }
  }

  run.samples.first_where(sample => {
    sample.code == draft.sample_code and certificate.for_sample(run, sample) == draft
  })?.id
}

pub fn Register.is_in_force(self, signed: Signed, run: Run) -> Bool {
  claim result
    == (gives(run, signed.certificate) and any position in 0..@signed.size {
      is_latest(@signed, position) and @signed[position] == signed
    })

  @signed_copy(signed.certificate) == signed and sample_behind(signed.certificate, run) is not none
}

// The reading that counts is no further below zero than the lowest measurable one is above it.
spec fn is_believable(run: Run, sample_id: Int, nutrient: Nutrient) -> Bool {
  results.deciding_attempt(run, sample_id, nutrient) is some(attempt)
    and attempt.position < run.vials.size
    and run.vials[attempt.position].readings.of(nutrient) is some(reading)
    and reading.units + as_reading(run.methods.of(nutrient).lowest).units >= 0
}

// The harm of a stray minus sign: a failure passes as a "less than". This holds for any register,
// so also for one that an earlier page saved.
pub proof fn none_in_force_is_far_negative(kept: Register, signed: Signed, run: Run) {
  claim if kept.is_in_force(signed, run) {
    any sample in run.samples {
      certificate.for_sample(run, sample) == signed.certificate
        and every nutrient: Nutrient { is_believable(run, sample.id, nutrient) }
    }
  }
}

// The numbers of the certificates that are in force before a change to the run, but not after it.
pub fn Register.voided_by(self, before: Run, after: Run) -> List<Int> {
  @signed
    .filter(it => @is_in_force(it, before) and not @is_in_force(it, after))
    .map(it => it.number)
}

// The signed copy of a certificate, unless a later one has replaced it.
pub fn Register.signed_copy(self, draft: Certificate) -> read Signed? {
  latest = try @latest_under(draft.sample_code)
  if latest.sample_id is some(id) and @latest_for(id) != latest { return none }
  if latest.certificate == draft { latest } else { none }
}

// Signs the draft that the signer was shown. Returns false if it's signed already, if it gives a
// day that's yet to come, or if the run has changed under it, as it may have in another tab.
pub fn Register.sign(
  edit self,
  draft: Certificate,
  run: Run,
  number: Int,
  signature: Signature,
) -> Bool {
  claim result
    == (gives(run, draft)
      and every day in draft.days { day <= signature.date }
      and not any position in 0..old @signed.size {
        is_latest(old @signed, position) and (old @signed)[position].certificate == draft
      })

  claim if result {
    @signed.size == old @signed.size + 1
      and @signed[..old @signed.size] == old @signed
      and @signed[old @signed.size].certificate == draft
      and (@signed[old @signed.size].number, @signed[old @signed.size].signature)
        == (number, signature)
      and @is_in_force(@signed[old @signed.size], run)
  } else {
    identical(self, old self)
  }

  // It records whose certificate it is, and names just those that it replaces, lower number first.
  claim if result {
    new = @signed[old @signed.size]
    any sample in run.samples {
      new.sample_id == sample.id and certificate.for_sample(run, sample) == draft
    }
  }

  claim if result {
    new = @signed[old @signed.size]
    every named: Int {
      new.replaces.has(named) == any position, it in old @signed {
        it.number == named and has_to_name(new, old @signed, position)
      }
    }
  }

  claim if result {
    named = @signed[old @signed.size].replaces
    every i in 1..named.size { named[i - 1] < named[i] }
  }

  if not draft.is_measured_by(signature.date) or @signed_copy(draft) is not none { return false }
  sample_id = sample_behind(draft, run) else return false
  replaces = @replaced_by(sample_id, draft.sample_code)
  @signed.push(Signed { number, sample_id, replaces, signature, certificate: draft })
  true
}

fn Register.replaced_by(self, sample_id: Int, sample_code: Str) -> List<Int> {
  match (@latest_for(sample_id)?.number, @latest_under(sample_code)?.number) {
    (some(one), some(other)) if one != other => [min(one, other), max(one, other)]
    (some(only), _) | (none, some(only)) => [only]
    (none, none) => []
  }
}
