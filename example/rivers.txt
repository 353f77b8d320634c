# 2. Rivers {label:rivers}

A river gathers the runoff{index:runoff} (page {page:runoff}) of all the land that slopes toward it. Near its
source it's steep, and rolls stones. Near the sea it's wide, and carries only silt,{index:river!silt}
which floods ({where:floods}) spread over the fields.

## Floods {label:floods}

A river's channel{index:river!channel} is about as large as it needs to be in an ordinary year. In a wetter one the
water spills over the banks, slows down and drops its silt. The sea, where we promised on page
{page:preface} to end, takes the rest.
