// An island's equations in the form that's solved and measured: they're in a gauge, and if the
// island is insulated, its sources are evened out.
import ./bottlenecks
import ./equations { Equations, Pin }
import ./gauge { Gauge }
import ./network { Network }
import ./sources { Gains }
import ./wide { Wide }

pub data GaugedAnchor { node: u32, reading: F64, conductance: F64 }

pub data Gauged {
  gauge: Gauge,
  level: F64,  // The reading that it's most strongly tied to, or 0 if it's insulated.
  gains: Gains,
  anchors: List<GaugedAnchor>,
  pin: Pin?,
  network: Network,
  bottlenecks: List<F64>,
  narrowest: F64,  // The least of those.
}

pub fn Gauged.new(take equations: Equations, gauge: Gauge) -> Gauged {
  claim result.size() == equations.size() and identical(result.gauge, gauge)

  // Only an insulated island's sources are evened out.
  claim if not equations.is_insulated() {
    identical(result.gains, equations.sources.scaled(gauge.scale).gains())
  }

  widths = bottlenecks.find(equations.network)
  (level, is_insulated) = (equations.level(), equations.is_insulated())
  Equations { sources, anchors, pin, network } = take equations
  scaled = sources.scaled(gauge.scale)
  Gauged {
    gauge,
    level: gauge.reading_of(level).high,
    gains: if is_insulated { scaled.evened_out() } else { scaled.gains() },
    anchors: anchors.map(anchor => GaugedAnchor {
      node: anchor.node,
      reading: gauge.reading_of(anchor.value).high,
      conductance: anchor.conductance,
    }),
    pin,
    network,
    narrowest: widths.min() else 0.0,
    bottlenecks: widths,
  }
}

// How many nodes there are.
pub fn Gauged.size(self) -> Size { @network.size() }

pub fn Gauged.is_insulated(self) -> Bool { @anchors.is_empty() }

// Starting at a fixed value makes the result independent of an offset, and exact if it's level.
pub fn Gauged.usual_start(self) -> List<Wide> { List.filled(@size(), Wide { high: @level }) }
