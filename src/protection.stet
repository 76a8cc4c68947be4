// Protected periods, and which stations' recordings each one protects.
import bytes { Bytes }
import ./spans { Span, SpanIndex, overlap }
import ./stations { Station, pooled }

// One with no station protects them all.
pub data Period { span: Span, station: Station? = none }

pub Period is Bytes {
  version = 2
  fn upgrade(take old: Span) -> Period { Period { span: old } }
}

// A pooled recording may be from any station, so every period protects it.
pub spec fn is_protected(span: Span, station: Str, periods: [Period]) -> Bool {
  any period in periods {
    overlap(span, period.span)
      and (period.station is none or period.station == station or station == pooled)
  }
}

pub type Protection {
  pub readonly periods: List<Period>,
  all: SpanIndex,
  by_station: Map<Station?, SpanIndex>,
}
  claim every period in @periods { @all.spans.has(period.span) }
  claim every span in @all.spans {
    any period in @periods { period.span == span }
  }
  claim every period in @periods {
    @by_station.get(period.station) is some(index) and index.spans.has(period.span)
  }
  claim every station, index in @by_station {
    every span in index.spans {
      any period in @periods { period.span == span and period.station == station }
    }
  }

pub fn Protection.new(periods: [Period]) -> Protection {
  claim result.periods == periods

  groups = periods.group_by(period => period.station)
  prove every period in periods {
    groups.get(period.station) is some(group) and group.has(period)
  }

  var by_station = Map<Station?, SpanIndex>()
  for station, group in groups {
    invariant every key, members in groups {
      _rest.has(key)
        or (by_station.get(key) is some(index)
          and every period in members { index.spans.has(period.span) })
    }

    by_station[station] = SpanIndex(group.map(period => period.span))
  }

  Protection { periods, all: SpanIndex(periods.map(period => period.span)), by_station }
}

pub fn Protection.covers(self, span: Span, station: Str) -> Bool {
  claim result == is_protected(span, station, @periods)

  if station == pooled { return @all.covers(span) }
  (@by_station.get(none) is some(shared) and shared.covers(span))
    or (@by_station.get(station) is some(own) and own.covers(span))
}
