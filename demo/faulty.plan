# A plan with mistakes for `billing check` to find.

numbers
  44  12  type national

switch york
  origin street to public

  table public
    0     11   strip 1 add 44 to routing
    0800  11   strip 1 add 44 type free done

  table routing
    4455  12   strip 2 add 0 to public
    44    12   done
    33    11   done

  table old
    any   any  done
