// The certificates that have been signed for a run. None is ever changed or removed. One that the
// run no longer bears out is void, and signing again issues a new one that says which it replaces.
import time
import ./certificate { Certificate }
import ./run { Run }

pub data Signature { name: Text, date: time.Date }

pub data Signed { key number: Int, replaces: Int?, signature: Signature, certificate: Certificate }

pub data Register { signed: List<Signed> = [] }

pub fn Register.latest_for(self, sample_code: Str) -> read Signed? {
  @signed.last_where(it => it.certificate.sample_code == sample_code)
}

// The run, as it now stands, gives one of its samples exactly this certificate.
pub spec fn gives(run: Run, draft: Certificate) -> Bool {
  any sample in run.samples { certificate.for_sample(run, sample) == draft }
}

// No later certificate has been signed for the same sample code.
spec fn is_latest(signed: [Signed], position: Int) -> Bool {
  0 <= position < signed.size and every later in position + 1..signed.size {
    signed[later].certificate.sample_code != signed[position].certificate.sample_code
  }
}

fn is_borne_out(draft: Certificate, run: Run) -> Bool {
  claim result == gives(run, draft)

  run.samples.any(sample => {
    sample.code == draft.sample_code and certificate.for_sample(run, sample) == draft
  })
}

pub fn Register.is_in_force(self, signed: Signed, run: Run) -> Bool {
  claim result
    == (gives(run, signed.certificate) and any position in 0..@signed.size {
      is_latest(@signed, position)
        and @signed[position].number == signed.number
        and @signed[position].certificate.sample_code == signed.certificate.sample_code
    })

  @latest_for(signed.certificate.sample_code)?.number == signed.number
    and is_borne_out(signed.certificate, run)
}

// How many certificates are in force before a change to the run, but not after it.
pub fn Register.voided_by(self, before: Run, after: Run) -> Size {
  @signed.count(it => @is_in_force(it, before) and not @is_in_force(it, after))
}

// The signed copy of a certificate, unless a later one has replaced it.
pub fn Register.signed_copy(self, draft: Certificate) -> read Signed? {
  latest = try @latest_for(draft.sample_code)
  if latest.certificate == draft { latest } else { none }
}

// Signs the draft that the signer was shown. Returns false if it's signed already, if it gives a
// day that's yet to come, or if the run has changed under it, as it may have in another tab.
pub fn Register.sign(
  edit self,
  draft: Certificate,
  run: Run,
  number: Int,
  signature: Signature,
) -> Bool {
  claim result
    == (gives(run, draft)
      and every day in draft.days { day <= signature.date }
      and not any position in 0..old @signed.size {
        is_latest(old @signed, position) and (old @signed)[position].certificate == draft
      })

  claim if result {
    @signed.size == old @signed.size + 1
      and @signed[..old @signed.size] == old @signed
      and @signed[old @signed.size].certificate == draft
      and (@signed[old @signed.size].number, @signed[old @signed.size].signature)
        == (number, signature)
      and @is_in_force(@signed[old @signed.size], run)
  } else {
    identical(self, old self)
  }

  // It names the certificate that it replaces, which is the latest for that sample.
  claim if result {
    every position in 0..old @signed.size {
      if is_latest(old @signed, position)
          and @signed[position].certificate.sample_code == draft.sample_code {
        @signed[old @signed.size].replaces == @signed[position].number
      }
    }
  }

  if not draft.is_measured_by(signature.date) { return false }
  if @signed_copy(draft) is not none or not is_borne_out(draft, run) { return false }
  replaces = @latest_for(draft.sample_code)?.number
  @signed.push(Signed { number, replaces, signature, certificate: draft })
  true
}
