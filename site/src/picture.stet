// A work's picture, which is a pattern that suggests its material.
import ../../share/catalogue { Details }

pub view Picture(details: Details) { <div class="picture of-{details.material.name}"></div> }
