import ./factoring { Means }
import ./model
import ./numbers { nat }

test "the formulas agree with the definitions" {
  for n in 1..=1000 {
    powers = factoring.proved(factoring.factor(nat(n), Means { effort: 0 }))
    expect Function.totient.at(powers) == nat(model.totient(n))
    expect Function.sum.at(powers) == nat(model.divisors(n).sum())
    expect Function.count.at(powers) == nat(model.divisors(n).size)
  }
}
