~ a poem to try things on

Set it as I left it. Where I stop,
    stop. Where I lean in,
        lean with me.

And when a line runs out of breath,
> let it
> fall
a stair,
> and then a stair,
> and land.

But if I run on too long for the narrow room that you rented me,
    fold me under, and leave a sign
    that says: *the wall did this,*
    not I.

Keep each stanza under one roof.
    They are small households,
    and they talk at night.
