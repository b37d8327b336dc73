import ./plain { pack, random_steps }

test "a sealed chain comes back the same, at every size up to four words" {
  for size in 0..=128 {
    chain = pack(random_steps(size, size))
    expect unsealed(sealed(chain)) == chain
    expect unsealed(sealed(chain) + [0, 0]) == chain

    chains = Bundle.of([chain, pack(random_steps(70, size))])
    rows = sealed_rows(chains)
    expect rows.map(row => row[0]).starts_with(sealed(chain))
    expect unsealed_rows(rows) == chains
  }
}
