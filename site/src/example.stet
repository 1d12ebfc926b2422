// A morning at a made-up station, which the page opens with.
import ./sheets { Sheets }

const messages = """
  1S11 arrives reversed
  2N40 rear unit detached
  1H07 now platform 3
  """

const trains = """
  1S11 09:12 Aberdeen P1 east: IC5 + IC5, divides at Perth, rear unit to Inverness
  2N40 09:20 Glasgow P3 west: R3 + R3
  1H07 09:34 Oban P2 west: LOC 2F A 3K V
  2D15 09:41 Dundee P3 east: R3
  """

const vehicles = """
  # Intercity units
  DB 26 m, bicycle door 8, door 24
  S 26 m, doors 2 24
  C 26 m, cafe, doors 2 24
  DF 26 m, first class, wheelchair door 2.5, door 18
  IC5 = DB 2S C DF

  # Regional units
  RW 23 m, wheelchair door 7.5, door 15.5
  RS 23 m, doors 7.5 15.5
  RB 23 m, door 7.5, bicycle door 15.5
  R3 = RW RS RB

  # Hauled coaches
  LOC 20.5 m, locomotive
  F 22 m, first class, doors 2 20
  A 22 m, wheelchair door 2, door 20
  K 22 m, doors 2 20
  V 22 m, door 2, bicycle door 16
  """

const platforms = """
  P1 280 m, zones every 40, east stop 272, east 5-car stop 205, west stop 8
  P2 240 m, zones every 40, east stop 234, west stop 20, west 4-car stop 70
  P3 150 m, zones every 30, east stop 146, east 3-car stop 110, west stop 4, west 3-car stop 40
  """

const assists = """
  1S11 Mrs Reid: wheelchair, to Inverness, coach 10, with Ann
  2N40 Mr Bell: wheelchair, with Bob
  2N40 Ms Cole: wheelchair, coach 1, with Bob
  2D15 Al: bicycle
  """

pub const example = Sheets { messages, trains, vehicles, platforms, assists }
