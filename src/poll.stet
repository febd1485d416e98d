// Weighs the owners' answers to a lease by their shares.
import big { Nat }
import ../share/fraction { Fraction, Positive, Share }

pub type Comparison = more_than | at_least

// How much of the whole tract has to consent.
pub data Threshold { comparison: Comparison, share: Share }
  where comparison is :at_least or share.numerator != share.denominator,
    "No lease can get more than the whole. Choose “at least”."

pub type Stance = not_reached | reached | awaiting_signature | signed | declines | withdrew

pub fn Stance.is_undecided(self) -> Bool { self is :not_reached | :reached }

pub fn Stance.is_consenting(self) -> Bool { self is :awaiting_signature | :signed }

pub data Stake { owner_id: Text, parts: Nat, stance: Stance }

// Each stake is so many parts out of `whole`. Any parts that are left have no listed owner.
pub data Poll { threshold: Threshold, whole: Positive, stakes: List<Stake> }

// `awaiting_signatures` means that enough owners consent, but too few of them have signed.
// `needs_unlisted` means that the listed owners can't meet the threshold, but would with the rest.
pub type Verdict = met | awaiting_signatures | within_reach | needs_unlisted | out_of_reach

pub fn Poll.verdict(self) -> Verdict {
  claim (result is :met) == @meets(@in_writing())
  claim (result is :awaiting_signatures) == (not @meets(@in_writing()) and @meets(@agreed()))
  claim (result is :met | :awaiting_signatures) == @meets(@agreed())
  claim (result is :within_reach)
    == (not @meets(@agreed()) and @meets(@agreed() + weight(@open_stakes())))
  claim if result is :out_of_reach { not @meets(@whole.value() - @refused()) }
  claim if result is :needs_unlisted { @meets(@whole.value() - @refused()) }

  // However low the threshold, neither silence nor a spoken yes ever meets it.
  claim if result is :met {
    any stake in @stakes { stake.stance is :signed }
  }

  proof signing_is_agreeing(@stakes)
  prove if @meets(@in_writing()) { @meets(@agreed()) }
  if @is_enough(@signed()) { return :met }
  if @is_enough(@consenting()) { return :awaiting_signatures }
  if @is_enough(@consenting().add(@undecided())) { return :within_reach }
  unopposed =
    @whole.checked_sub(@opposed()) else panic("the shares never total more than the whole")
  if @is_enough(unopposed) { :needs_unlisted } else { :out_of_reach }
}

pub fn Poll.consenting(self) -> Nat {
  claim result.value() == @agreed()

  total(@stakes.filter(stake => stake.stance.is_consenting()))
}

pub fn Poll.signed(self) -> Nat {
  claim result.value() == @in_writing()

  total(@stakes.filter(stake => stake.stance is :signed))
}

pub fn Poll.awaiting_signature(self) -> Nat {
  total(@stakes.filter(stake => stake.stance is :awaiting_signature))
}

pub fn Poll.undecided(self) -> Nat { total(@stakes.filter(stake => stake.stance.is_undecided())) }

pub fn Poll.opposed(self) -> Nat {
  total(@stakes.filter(stake => stake.stance is :declines | :withdrew))
}

// The gap between the consenting share and the threshold's, or 0 if there's none.
pub fn Poll.shortfall(self) -> Fraction {
  target = @threshold.share
  gap = target.numerator.mul(@whole).checked_sub(@consenting().mul(target.denominator))
  Fraction(gap else Nat.zero(), @whole.mul(target.denominator))
}

pub fn Poll.is_enough(self, parts: Nat) -> Bool {
  claim result == @meets(parts.value())

  order = parts.mul(@threshold.share.denominator).compare(@threshold.share.numerator.mul(@whole))
  order > 0 or (order == 0 and @threshold.comparison is :at_least)
}

pub fn total(stakes: [Stake]) -> Nat {
  claim result.value() == weight(stakes)

  var sum = Nat.zero()
  for stake in stakes { sum = sum.add(stake.parts) }
  sum
}

// ## What the claims mean, in ordinary arithmetic

pub spec fn weight(stakes: [Stake]) -> Int { stakes.sum(stake => stake.parts.value()) }

pub spec fn Poll.agreed(self) -> Int {
  weight(@stakes.filter(stake => stake.stance is :awaiting_signature | :signed))
}

pub spec fn Poll.in_writing(self) -> Int {
  weight(@stakes.filter(stake => stake.stance is :signed))
}

pub spec fn Poll.refused(self) -> Int {
  weight(@stakes.filter(stake => stake.stance is :declines | :withdrew))
}

pub spec fn Poll.open_stakes(self) -> [Stake] {
  @stakes.filter(stake => stake.stance is :not_reached | :reached)
}

pub spec fn Poll.meets(self, parts: Int) -> Bool {
  held = parts * @threshold.share.denominator.value()
  wanted = @threshold.share.numerator.value() * @whole.value()
  match @threshold.comparison {
    :at_least => held >= wanted
    :more_than => held > wanted
  }
}

proof fn signing_is_agreeing(stakes: [Stake]) {
  claim weight(stakes.filter(stake => stake.stance is :signed))
    <= weight(stakes.filter(stake => stake.stance is :awaiting_signature | :signed))

  if stakes.size > 0 { signing_is_agreeing(stakes[..stakes.size - 1]) }
}
