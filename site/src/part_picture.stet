// A small drawing of a product: a switch from above, or a keycap.
import ../../share/vocabulary { Category, Color }

pub view PartPicture(category: Category, color: Color, size: Int = 36) {
  <svg viewBox="0 0 40 40" width={size} height={size} style.color={color.css} aria-hidden="true">
    match category {
      :switch => {
        <rect class="housing" x="2" y="2" width="36" height="36" rx="6"/>
        <rect class="body" x="8" y="10" width="24" height="20" rx="3"/>
        <path class="shine" d="M18 13h4v5h5v4h-5v5h-4v-5h-5v-4h5z"/>
        <path class="pins" d="M15 6h10M15 34h10"/>
      }
      :keycaps => {
        <rect class="body" x="2" y="2" width="36" height="36" rx="7"/>
        <path class="shade" d="M4 36l5-8h22l5 8q-2 2-5 2h-22q-3 0-5-2z"/>
        <rect class="top" x="8" y="5" width="24" height="24" rx="5"/>
      }
    }
  </svg>
}
