// The vehicles, platforms and towns that have been listed, which trains and messages refer to.
import ../rules/platform { Platform }
import ./coach_lists { Stock }
import ./lines { Unreadable }
import ./platforms { read_platform }
import ./towns { Towns }

pub data Station { stock: Stock = Stock(), platforms: List<Platform> = [], towns: Towns = Towns() }

pub fn Station.add_platform(edit self, text: Str) {
  platform = read_platform(text)
  if @platforms.any(other => other.name == platform.name) {
    fail Unreadable { why: "Platform {platform.name} is already listed above." }
  }

  @platforms.push(platform)
}

pub fn Station.platform(self, name: Str) -> Platform {
  @platforms.first_where(platform => platform.name == name)
    else fail Unreadable { why: "Platform {name} isn't in the list of platforms." }
}
