import ./helpers { answer_to }

fn exactly(text: Str) -> Text { answer_to(text).exact() }

test exactly {
  "FACT(5.9)"                                  => "120"
  "FACTDOUBLE(7)"                              => "105"
  "COMBIN(8,2)"                                => "28"
  "COMBIN(8.1,8.9)"                            => "1"
  "COMBINA(4,3)"                               => "20"
  "COMBINA(2,5)"                               => "6"
  "COMBINA(0,0)"                               => "1"
  "PERMUT(5,2)"                                => "20"
  "PERMUTATIONA(3,2)"                          => "9"
  "MULTINOMIAL(2,3,4)"                         => "1260"
  "BINOM.DIST(1,3,0.1,FALSE)"                  => "243/1000"
  "BINOM.DIST(1,3,0.1,TRUE)"                   => "243/250"
  "BINOMDIST(1,3,0.1,2)"                       => "243/250"
  "BINOM.DIST(0,0,0,FALSE)"                    => "1"
  "BINOM.DIST.RT(1,3,0.1)"                     => "7/250"
  "BINOM.DIST.RANGE(3,0.1,2)"                  => "27/1000"
  "BINOM.DIST.RANGE(3,0.1,1,2)"                => "27/100"
  "BINOM.INV(3,0.1,0.972)"                     => "1"
  "BINOM.INV(3,0.1,0.97200000000000000000001)" => "2"
  "BINOM.INV(3,0.1,1)"                         => "3"
  "BINOM.INV(3,0,1)"                           => "0"
  "BINOM.INV(3,1,0)"                           => "0"
  "CRITBINOM(6,0.5,0.75)"                      => "4"
  "NEGBINOM.DIST(1,2,0.25,FALSE)"              => "3/32"
  "NEGBINOM.DIST(1,2,0.25,TRUE)"               => "5/32"
  "NEGBINOMDIST(1,2,0.25)"                     => "3/32"
  "NEGBINOM.DIST.RT(1,2,0.25)"                 => "27/32"
  "NEGBINOM.INV(2,0.25,0.15625)"               => "1"
  "NEGBINOM.INV(2,1,1)"                        => "0"
  "HYPGEOM.DIST(1,4,8,20,FALSE)"               => "352/969"
  "HYPGEOM.DIST(1,4,8,20,TRUE)"                => "451/969"
  "HYPGEOM.DIST(3,4,2,20,FALSE)"               => "0"
  "HYPGEOMDIST(1,4,8,20)"                      => "352/969"
  "HYPGEOM.DIST.RT(1,4,8,20)"                  => "518/969"
  "HYPGEOM.INV(4,8,20,0.5)"                    => "2"
}

test "arguments outside a function's domain have an error as their answer" {
  text = each(
    "FACT(-0.5)",
    "COMBIN(3,4)",
    "COMBINA(0,1)",
    "PERMUT(3,-1)",
    "MULTINOMIAL(1,-1)",
    "BINOM.DIST(4,3,0.5,TRUE)",
    "BINOM.DIST(1,3,1.00000000000000000001,TRUE)",
    "BINOM.DIST.RANGE(3,0.5,2,1)",
    "BINOM.DIST.RANGE(3,0.5,2,4)",
    "BINOM.INV(1E15,0.5,-0.1)",
    "NEGBINOM.DIST(1,0,0.5,TRUE)",
    "NEGBINOM.DIST(1,1,0,TRUE)",
    "NEGBINOM.INV(1,0.5,1)",
    "HYPGEOM.DIST(5,4,8,20,TRUE)",
    "HYPGEOM.DIST(1,21,8,20,TRUE)",
    "HYPGEOM.INV(4,21,20,0.5)",
  )
  expect exactly(text) == "#NUM!"
}
