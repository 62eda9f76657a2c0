// A morning at the counter. Three of these tickets are right, and seven have a mistake.
pub const batch = """
  #211 Mrs Okafor, brown brogues
  keep L heel 6 cork
  L heel off 6 lift + 5 on 5 rubber
  R heel off 5 on 5 rubber
  note lift is from the hip clinic

  #212 Dan Whitlock, work boots
  B sole off 4 on 4 rubber
  L heel off 6 on 6 rubber
  R heel off 6 on 4 rubber

  #213 Mr Adeyemi, desert boots
  keep R full 10 eva
  both full off 6 on 6 crepe
  note paid, collecting Monday

  #214 Priya Nair, black courts
  pr heels off 4mm on 4 lthr + 5 rub
  note wedding on Saturday!

  #215 Lindqvist, tan loafers
  B sole off 4 on 4 lthr
  heel off 5 on 5 rub

  #216 Sr Bernadette, lace-ups
  wants left heel 8 cork
  both heels off 5 on 5 rubber
  right heel on 5 cork + 3 cork

  #217 Tom Reilly, Chelsea boots
  PR HEELS OFF 6, ON 6 RUB
  PR SOLES ON 1.8 RUB

  #218 Ms Haddad, ankle boots
  B heal off 6 on 6 rubber
  B sole on thin rubber

  #219 J. Castellano, walking shoes
  want rt full 10 eva
  B full off 6 on 10 eva + 6 rubber
  note has a letter from the podiatrist

  #220 Old Mr Finch, oxfords
  drop L heel 4
  L heel off 4 lift
  B heel off 6 on 6 rubber
  note new knee, doesn't need the lift now
  """
