# A made-up carrier, with switches in London and Leeds.

numbers                             # The whole numbers that billing knows.
  4470     12    reject
  447      12    type mobile
  44800    12    type free
  449      12    type premium
  441-443  12    type national
  1        11    type international
  33       11    type international
  49       8-15  type international

table national                      # Above the first switch, so every switch can use it.
  00    any  strip 2 done
  0     11   strip 1 add 44 done
  1280  any  strip 4 to national    # Chooses a carrier, and doesn't change the destination.
  155   any  strip 3 type operator to national

switch london
  origin street to public
  origin acme to acme

  numbers                           # Read before the shared ones.
    4420  12  type local

  table public
    999  3    reject
    2-9  8    add 4420 done
    any  any  to national

  table acme                        # An office, with short codes and 9 for an outside line.
    0        1    strip 1 add 200 to acme
    200-349  3    add 442079460 type internal done
    9        any  strip 1 to public

switch leeds
  origin street to public

  numbers
    44113  12  type local

  table public
    999  3    reject
    2-9  7    add 44113 done
    any  any  to national
