.picture { display: block; width: 100%; aspect-ratio: var(--picture-shape, 2 / 1); border-radius: var(--picture-radius, 0); box-shadow: inset 0 0 4rem #0005 }

/* A work is shown whole, and never cropped. */
img.picture { object-fit: contain; background: #1d1512 }

.of-textile {
  background:
    repeating-linear-gradient(0deg, #fff2 0 1px, transparent 1px 4px),
    repeating-linear-gradient(90deg, #22305a 0 34px, #e8dcc0 34px 38px, #9c2f1f 38px 56px, #e8dcc0 56px 60px, #22305a 60px 68px, #c9973b 68px 72px);
}
.of-beadwork {
  --bead: radial-gradient(circle, #f08a63 0 2px, #c8442a 6px, transparent 7px);
  background: var(--bead) 0 0 / 20px 20px, var(--bead) 10px 10px / 20px 20px, #4a1710;
}
.of-leather { background: repeating-radial-gradient(circle at 50% 100%, #6b3a22 0 18px, #d9b077 18px 20px, #9c2f1f 20px 30px, #d9b077 30px 32px) }
.of-ivory {
  background:
    repeating-linear-gradient(45deg, #a8926644 0 3px, transparent 3px 16px),
    repeating-linear-gradient(-45deg, #a8926666 0 3px, #f1e7d0 3px 16px);
}
.of-wood { background: repeating-radial-gradient(ellipse 200% 50% at 20% 60%, #4e3020 0 14px, #6d452b 22px 30px, #4e3020 40px) }
.of-paper { background: linear-gradient(#eadbb8 14px, transparent 0) 0 0 / 72px 56px, linear-gradient(90deg, #eadbb8 14px, #a98a5f 0, #7d6240) 0 0 / 72px 56px }
.of-metal {
  --ring: radial-gradient(circle, transparent 0 19px, #d9b45c 20px 21px, transparent 22px);
  background: var(--ring) 0 0 / 44px 44px, var(--ring) 22px 22px / 44px 44px, linear-gradient(135deg, #86652a, #4d3a18);
}
.of-other { background: repeating-conic-gradient(from 45deg, #a8583a 0 25%, #8f472d 0 50%) 0 0 / 32px 32px }
