import late_bread { Plan }
import ../samples { batch, changes, order, sample_doughs }

// No two columns of a table are alike here, so a number in the wrong one shows.
test "every table, with a loaf of every fate" {
  plan = Plan {
    orders: [
      order("ann/1", "thin", 330),
      order("bo/1", "thick", 50),
      order("cy/1", "bloomer", 0),
      order("di/1", "rye loaf", 20, due: 250),
      order("ed/1", "rye loaf", 0),
      order("flo/1", "bloomer", 0),
    ],
    batches: [
      batch("W0", -100, [("ann/1", 30)]),
      batch("W1", 0, [("ann/1", 200), ("bo/1", 50)]),
      batch("R1", 0, [("di/1", 20)]),
      batch("W2", 800, [("ann/1", 100)]),
    ],
  }

  asked = changes(100, [
    ("ann/1", 120),
    ("bo/1", 90),
    ("cy/1", 150),
    ("di/1", 27),
    ("ed/1", 9),
    ("flo/1", 11),
  ])
  expect report(late_bread.revise(sample_doughs(), plan, asked)) == """
    Cancellation charges
    order  customer  cut  redirected  never started  wasted  charge
    ann/1  ann       210          40            100      70   17.50

    Released dough
    order  batch  stage        can become            released  wasted  spent each
    ann/1  W1     tin          thin, thick                110      70      0.2500
    ann/1  W2     not started  thin, thick, bloomer       100       0      0.0000

    Redirections
    from   batch  to    as     loaves
    ann/1  W1     bo/1  thick      40

    Increases
    order  customer  extra  redirected  rushed  short
    bo/1   bo           40          40       0      0
    cy/1   cy          150           0     150      0
    di/1   di            7           0       0      7
    ed/1   ed            9           0       9      0
    flo/1  flo          11           0      11      0

    Rush charges
    dough  extra batches  customer  loaves  charge
    white  2 at 30.00     cy           150   40.00
    white  2 at 30.00     flo           11   20.00
    rye    1 at 45.00     ed             9   45.00

    Revised orders
    order  customer  product   loaves
    ann/1  ann       thin         120
    bo/1   bo        thick         90
    cy/1   cy        bloomer      150
    di/1   di        rye loaf      20
    ed/1   ed        rye loaf       9
    flo/1  flo       bloomer       11

    Spare loaves
    order  batch  can become            until                     loaves
    ann/1  W1     thin, thick           1970-01-01T02:00:00.000Z      70
    ann/1  W2     thin, thick, bloomer  1970-01-01T13:20:00.000Z     100

    Planned loaves: 400 = 190 delivered + 40 redirected + 70 wasted + 100 never started
    Spare loaves: 0 carried + 170 new = 0 taken + 0 lapsed + 170 on offer

    """
}

test "credits and spares, with a spare of every fate" {
  plan = Plan {
    orders: [
      order("ann/1", "thin", 37),
      order("bo/1", "thick", 9),
      order("cy/1", "thin", 0),
      order("di/1", "thick", 0),
    ],
    batches: [batch("W0", -100, [("ann/1", 30), ("bo/1", 9)]), batch("W1", 0, [("ann/1", 7)])],
  }

  first = late_bread.revise(sample_doughs(), plan, changes(100, [("ann/1", 0)]))
  asked = changes(120, [("bo/1", 4), ("cy/1", 12), ("di/1", 2)])
  expect report(late_bread.revise(sample_doughs(), first.plan, asked)) == """
    Cancellation charges
    order  customer  cut  redirected  never started  wasted  charge
    bo/1   bo          5           2              0       3    1.56

    Credits
    order  customer  loaves  credit
    ann/1  ann           12    6.00

    Released dough
    order  batch  stage  can become  released  wasted  spent each
    bo/1   W0     thick  thick              5       3      0.5200

    Redirections
    from   batch  to    as     loaves
    ann/1  W0     cy/1  thin       12
    bo/1   W0     di/1  thick       2

    Increases
    order  customer  extra  redirected  rushed  short
    cy/1   cy           12          12       0      0
    di/1   di            2           2       0      0

    Revised orders
    order  customer  product  loaves
    ann/1  ann       thin          0
    bo/1   bo        thick         4
    cy/1   cy        thin         12
    di/1   di        thick         2

    Spare loaves
    order  batch  can become  until     loaves
    ann/1  W0     thin        no limit      18
    bo/1   W0     thick       no limit       3

    Planned loaves: 9 = 4 delivered + 2 redirected + 3 wasted + 0 never started
    Spare loaves: 37 carried + 3 new = 12 taken + 7 lapsed + 21 on offer

    """
}

test "a table with no rows is left out" {
  revision = late_bread.revise([], Plan { orders: [], batches: [] }, changes(0, []))
  expect report(revision)
    == "Planned loaves: 0 = 0 delivered + 0 redirected + 0 wasted + 0 never started\n"
}
