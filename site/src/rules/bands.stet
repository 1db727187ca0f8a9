// A setting that changes with the price, such as a margin that's smaller on dear wines.
import ./money { Amount }

pub data Band<T> { from: Amount, value: T }

// `first` applies below the first of the `later` bands, which go up in price.
pub data Bands<T> { first: T, later: List<Band<T>> = [] }

pub fn Bands.at<T: Copy>(self, cents: Int) -> T {
  claim if @later.all(band => cents < band.from) { identical(result, @first) }
  claim every at, band in @later {
    if band.from <= cents
        and (every higher in at + 1..@later.size { cents < @later[higher].from }) {
      identical(result, band.value)
    }
  }

  (@later.last_where(band => band.from <= cents) else return @first).value
}

// These three count the `first` band as number 0.
pub fn Bands.values<T: Copy>(self) -> List<T> { [@first] + @later.map(band => band.value) }

pub fn Bands.start_of<T>(self, index: Size) -> Amount? {
  if index == 0 { none } else { @later.get(index - 1)?.from }
}

pub fn Bands.set<T>(edit self, index: Size, take value: T) {
  if index == 0 { @first = value } else { @later[index - 1].value = value }
}

// Adds a band at the top, which starts out like the one below it.
pub fn Bands.add<T: Copy>(edit self) {
  top = @later.last()?.from else 1000
  from = Amount.of(top * 2) else return
  @later.push(Band { from, value: @at(from) })
}

// Moves the start of one of the `later` bands, unless that would take it to or past one of its
// neighbors.
pub fn Bands.move_start<T>(edit self, index: Size, from: Amount) -> Bool {
  if @later[..index].any(lower => lower.from >= from) { return false }
  if @later[index + 1..].any(higher => higher.from <= from) { return false }
  @later[index].from = from
  true
}
