// What a printer is told before a sheet that isn't all at full resolution.
import ./bitmap { Scale }
import ./schedule { Shortfall }

// The shortfall is why the page couldn't keep up at full resolution.
pub type Notice = reduced(Scale, Shortfall) | mixed(Mix, Shortfall)

// The scales of a mixed sheet's light and heavy bands, and how many are heavy.
pub data Mix { light: Scale, heavy: Scale, heavy_bands: Size }

pub fn Notice.line(self) -> Text {
  claim @is_told_by(result.bytes)

  match self {
    :reduced(scale, reason) => "notice reduced scale={scale} reason={reason.name}\n"
    :mixed(Mix { light, heavy, heavy_bands }, reason) =>
      "notice mixed light={light} heavy={heavy} heavy_bands={heavy_bands} reason={reason.name}\n"
  }
}

pub spec fn Notice.is_told_by(self, bytes: [u8]) -> Bool {
  opaque
  match self {
    :reduced(scale, reason) => bytes == "notice reduced scale={scale} reason={reason.name}\n".bytes
    :mixed(Mix { light, heavy, heavy_bands }, reason) => bytes
      == "notice mixed light={light} heavy={heavy} heavy_bands={heavy_bands} reason={reason.name}\n".bytes
  }
}

// The scale that a printer then expects in the sheet's line.
pub spec fn announced_scale(notice: Notice?) -> Scale {
  match notice {
    none => 1
    some(:reduced(scale, _)) => scale
    some(:mixed(mix, _)) => mix.light
  }
}
